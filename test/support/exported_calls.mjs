// Reads the queries and mutations from src/, so that a script covers those that are added later.
import assert from "node:assert/strict";
import { readdirSync, readFileSync } from "node:fs";

const source = new URL("../../src/", import.meta.url);
const suppliedByServer = ["User", "Staff", "Session", "State", "Now", "Tx", "Request"];

export function readSource(path) {
  return readFileSync(new URL(path, source), "utf8");
}

// Returns each one's module and name, and the names and types of the parameters that a page passes.
export function exportedCalls() {
  const paths = readdirSync(source, { recursive: true }).filter((path) => path.endsWith(".stet"));
  const calls = paths.flatMap((path) => {
    const text = readSource(path);
    const module = text.match(/^part of (\w+)/m)?.[1] ?? path.replace(/\.stet$/, "");
    const signatures = text.matchAll(/^export (?:query|mutation) (\w+)\(([^)]*)\)/gm);
    return [...signatures].map(([, name, list]) => ({
      module,
      name,
      parameters: [...list.matchAll(/(\w+): ([\w<>?.]+)/g)]
        .map(([, name, type]) => ({ name, type }))
        .filter(({ type }) => !suppliedByServer.includes(type)),
    }));
  });

  assert(calls.length > 0, "no exports were found");
  return calls;
}
