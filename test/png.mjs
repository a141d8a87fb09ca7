// Reads the kind of PNG that Chromium's screenshots are.
import assert from "node:assert/strict";
import { inflateSync } from "node:zlib";

export function readPng(file) {
  const [width, height] = [file.readUInt32BE(16), file.readUInt32BE(20)];
  const channels = { 2: 3, 6: 4 }[file[25]];
  assert(file[24] === 8 && channels && file[28] === 0, "it isn't a plain 8-bit RGB or RGBA PNG");

  const parts = [];
  for (let at = 8; at < file.length; at += file.readUInt32BE(at) + 12) {
    const isData = file.toString("latin1", at + 4, at + 8) === "IDAT";
    if (isData) parts.push(file.subarray(at + 8, at + 8 + file.readUInt32BE(at)));
  }

  // Each row names a filter, and then gives each byte's difference from what that predicts.
  const rows = inflateSync(Buffer.concat(parts));
  const stride = width * channels;
  const bytes = new Uint8Array(height * stride);
  for (let y = 0; y < height; y++) {
    const row = y * (stride + 1);
    for (let x = 0, at = y * stride; x < stride; x++, at++) {
      const left = x >= channels ? bytes[at - channels] : 0;
      const above = y > 0 ? bytes[at - stride] : 0;
      const corner = x >= channels && y > 0 ? bytes[at - stride - channels] : 0;
      bytes[at] = rows[row + 1 + x] + filters[rows[row]](left, above, corner);
    }
  }

  function rgbAt(x, y) {
    const at = y * stride + x * channels;
    return [bytes[at], bytes[at + 1], bytes[at + 2]];
  }

  return { width, height, rgbAt };
}

const filters = [
  () => 0,
  (left) => left,
  (_, above) => above,
  (left, above) => (left + above) >> 1,
  (left, above, corner) => {
    const error = (byte) => Math.abs(left + above - corner - byte);
    return [above, corner].reduce((best, byte) => (error(byte) < error(best) ? byte : best), left);
  },
];
