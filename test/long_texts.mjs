#!/usr/bin/env node
// Sends the built server the longest text that it takes, in each parameter of each of the app's own
// exports. It fails if one is slow to answer, since other people's calls wait meanwhile.
import assert from "node:assert/strict";
import { spawn } from "node:child_process";
import { setTimeout as sleep } from "node:timers/promises";
import { exportedCalls } from "./support/exported_calls.mjs";

const longText = "é".repeat(950_000); // A request can have 2 MB.
const limitMs = 1000;
const accountModules = ["account", "people", "reset"]; // These came with the starter.
const admin = { email: "admin@example.com", password: "a-password" };
let cookie = "";

async function post(route, parameters) {
  const began = performance.now();
  const reply = await fetch(`${process.env.URL}/_calls/${route}`, {
    method: "POST",
    headers: { "content-type": "application/json", cookie },
    body: JSON.stringify(parameters),
  });
  return { reply, text: await reply.text(), ms: performance.now() - began };
}

async function signIn() {
  for (let tries = 0; tries < 300; tries++) {
    if (await fetch(`${process.env.URL}/healthz`).then((reply) => reply.ok, () => false)) break;
    await sleep(100);
  }

  const { reply } = await post("account/sign_in", admin);
  assert.equal(reply.status, 200);
  cookie = reply.headers.getSetCookie().map((line) => line.split(";")[0]).join("; ");
}

// A value of this type, with `text` in it if it has any. Any other type is taken for a kind of text.
function sample(type, text, today) {
  if (type === "Bool" || type === "Seen<Bool>") return false;
  if (type === "Date") return today;
  if (type === "YearMonth?") return null;
  if (type === "Plan") return { first: today, last: today, reason: text };
  if (type === "Edit<Terms?>") return { was: null, now: { keep_back: 0, left_out: [text] } };
  if (type.startsWith("Edit<")) return { was: "Run", now: text };
  return text;
}

const server = spawn(process.env.PROGRAM, {
  env: { ...process.env, ADMIN_EMAIL: admin.email, ADMIN_PASSWORD: admin.password, SMTP: "log" },
  stdio: "ignore",
});

try {
  await signIn();
  const started = await post("circles/start", { name: "Larks", habit: "Run", zone: "UTC" });
  const circleId = JSON.parse(started.text);
  const { today } = JSON.parse((await post("circles/about", { circle_id: circleId })).text);

  for (const { module, name, parameters } of exportedCalls()) {
    if (accountModules.includes(module)) continue;
    for (const stretched of parameters) {
      const values = parameters.map((it) => {
        const text = it === stretched ? longText : it.name === "circle_id" ? circleId : "UTC";
        return [it.name, sample(it.type, text, today)];
      });
      const { reply, text, ms } = await post(`${module}/${name}`, Object.fromEntries(values));
      const call = `${module}.${name} with a long ${stretched.name}`;
      assert(reply.status < 500, `${call} got ${reply.status}: ${text}`);
      assert(!text.includes("unknown_name"), `${call} wasn't understood: ${text}`);
      assert(ms < limitMs, `${call} took ${Math.round(ms)} ms`);
    }
  }
} finally {
  server.kill();
}
