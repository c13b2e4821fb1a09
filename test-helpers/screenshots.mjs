#!/usr/bin/env node
// Answers the port Screenshots of site/src/screen.tests (stet doc TESTS.process). A test can take a
// screenshot, but its disk is a fake, so it can't read one back.
import assert from "node:assert";
import { readFileSync } from "node:fs";
import { createInterface } from "node:readline";
import { inflateSync } from "node:zlib";

// What each of PNG's five filters expects a byte to be, from its neighbors.
function predict(filter, left, above, corner) {
  if (filter < 4) return [0, left, above, (left + above) >> 1][filter];
  const miss = (byte) => Math.abs(left + above - corner - byte);
  return [left, above, corner].reduce((best, byte) => (miss(byte) < miss(best) ? byte : best));
}

function decode(png) {
  assert.deepEqual([png[24], png[25], png[28]], [8, 2, 0], "it isn't plain 8-bit RGB");
  const [stride, height] = [3 * png.readUInt32BE(16), png.readUInt32BE(20)];
  const chunks = [];
  for (let at = 8; at < png.length; at += 12 + png.readUInt32BE(at)) {
    if (png.toString("latin1", at + 4, at + 8) === "IDAT") {
      chunks.push(png.subarray(at + 8, at + 8 + png.readUInt32BE(at)));
    }
  }

  const filtered = inflateSync(Buffer.concat(chunks));
  const rows = [];
  for (let y = 0; y < height; y++) {
    const start = y * (stride + 1);
    const row = filtered.subarray(start + 1, start + 1 + stride);
    const above = rows.at(-1) ?? Buffer.alloc(stride);
    for (let i = 0; i < stride; i++) {
      row[i] += predict(filtered[start], row[i - 3] ?? 0, above[i], above[i - 3] ?? 0);
    }

    rows.push(row);
  }

  return Buffer.concat(rows);
}

function pixels(name) {
  return decode(readFileSync(`tmp/screenshots/${name}.png`)).toString("base64");
}

for await (const line of createInterface({ input: process.stdin })) {
  const call = JSON.parse(line);
  try {
    console.log(JSON.stringify({ ok: call.op ? pixels(...call.args) : null }));
  } catch (error) {
    console.log(JSON.stringify({ stop: error.message }));
  }
}
