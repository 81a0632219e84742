// Reads the PNGs that Chromium takes of a page, which have three bytes to a pixel.
import assert from "node:assert/strict";
import { inflateSync } from "node:zlib";

export function readPng(file) {
  const width = file.readUInt32BE(16), height = file.readUInt32BE(20), stride = 3 * width;
  assert.deepEqual([file[24], file[25], file[28]], [8, 2, 0], "8-bit RGB, not interlaced");

  const chunks = [];
  for (let at = 8; at < file.length; at += 12 + file.readUInt32BE(at)) {
    if (file.toString("latin1", at + 4, at + 8) !== "IDAT") continue;
    chunks.push(file.subarray(at + 8, at + 8 + file.readUInt32BE(at)));
  }

  const rows = inflateSync(Buffer.concat(chunks)), bytes = new Uint8Array(stride * height);
  for (let y = 0, from = 0, to = 0; y < height; y++) {
    const filter = rows[from++];
    for (let x = 0; x < stride; x++, to++) {
      const left = x < 3 ? 0 : bytes[to - 3], above = y === 0 ? 0 : bytes[to - stride];
      const corner = x < 3 || y === 0 ? 0 : bytes[to - stride - 3];
      bytes[to] = rows[from++] + predicted(filter, left, above, corner);
    }
  }

  // The strongest and weakest of a pixel's red, green and blue.
  const most = (i) => Math.max(bytes[3 * i], bytes[3 * i + 1], bytes[3 * i + 2]);
  const least = (i) => Math.min(bytes[3 * i], bytes[3 * i + 1], bytes[3 * i + 2]);
  return { width, height, most, least };
}

function predicted(filter, left, above, corner) {
  if (filter === 0) return 0;
  if (filter === 1) return left;
  if (filter === 2) return above;
  if (filter === 3) return (left + above) >> 1;
  const offLeft = Math.abs(above - corner), offAbove = Math.abs(left - corner);
  const offCorner = Math.abs(left + above - 2 * corner);
  if (offLeft <= offAbove && offLeft <= offCorner) return left;
  return offAbove <= offCorner ? above : corner;
}
