// Sees a picture as a player would. It knows colors only by their everyday names.
import assert from "node:assert/strict";

export function colorAt(picture, x, y) {
  if (x < 0 || y < 0 || x >= picture.width || y >= picture.height) return "out of the picture";

  const [red, green, blue] = picture.rgbAt(Math.floor(x), Math.floor(y));
  if (red > 2 * green && red > 2 * blue && red > 120) return "red";
  if (red > blue + 90 && green > blue + 70) return "yellow";
  if (blue > red + 90 && blue > green + 30) return "blue";
  if (red > green + 90 && blue > green + 90) return "purple";
  if (green > red + 70) return "green";
  if (Math.min(red, green, blue) > 210) return "white";
  return Math.max(red, green, blue) < 110 ? "dark" : "gray";
}

// The middle of each pixel that has this color.
export function pointsOf(picture, color) {
  const points = [];
  for (let y = 0.5; y < picture.height; y++) {
    for (let x = 0.5; x < picture.width; x++) {
      if (colorAt(picture, x, y) === color) points.push({ x, y });
    }
  }

  return points;
}

export function boxAround(points) {
  assert(points.length > 0, "a color that should show is missing");
  const extreme = (pick, axis) => points.map((point) => point[axis]).reduce((a, b) => pick(a, b));
  const [left, right] = [extreme(Math.min, "x"), extreme(Math.max, "x")];
  const [top, bottom] = [extreme(Math.min, "y"), extreme(Math.max, "y")];
  return { x: (left + right) / 2, y: (top + bottom) / 2, width: right - left, height: bottom - top };
}

export const apart = (a, b) => Math.hypot(a.x - b.x, a.y - b.y);

// Takes the center and the scale from the outer ring as it shows, which is 366 cm across. Points
// on the sheet are in centimeters right of and below that center.
export function findSheet(picture) {
  const ring = boxAround(pointsOf(picture, "blue"));
  const pixelsPerCm = ring.width / 366;
  assert(Math.abs(ring.height / pixelsPerCm - 366) < 2, "the rings aren't whole and round");
  return {
    pixelsPerCm,
    colorAt: ({ x, y }) => colorAt(picture, ring.x + x * pixelsPerCm, ring.y + y * pixelsPerCm),
  };
}
