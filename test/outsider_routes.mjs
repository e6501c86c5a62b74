#!/usr/bin/env node
// The proof in src/privacy.stet only covers the routes that it calls. This fails if it leaves out an
// export that takes a circle's id.
import assert from "node:assert/strict";
import { exportedCalls, readSource } from "./support/exported_calls.mjs";

const proof = readSource("privacy.stet");
const leftOut = exportedCalls()
  .filter(({ parameters }) => parameters.some(({ name }) => name.includes("circle")))
  .map(({ module, name }) => `${module}.${name}`)
  .filter((route) => !proof.includes(` ${route}(`));

assert.deepEqual(leftOut, ["invitations.withdraw"]); // That one is for outsiders.
