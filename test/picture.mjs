#!/usr/bin/env node
// Rules 1 and 2 are proved of a house's figures. This tests that the pixels show those figures.
import assert from "node:assert/strict";
import { density, withPage } from "./browser.mjs";
import { apart, boxAround, colorAt, findSheet, pointsOf } from "./eye.mjs";

// An edge may be this many centimeters from its place, which is a quarter of the smallest margin.
const blur = 1.5;

const windows = [
  [320, 568], [375, 553], [375, 667], [667, 375],
  [768, 1024], [1093, 513], [1280, 600], [1600, 1000],
];

const red = (distance, bearing) => ({ team: "red", distance, bearing });
const yellow = (distance, bearing) => ({ team: "yellow", distance, bearing });

// These have the least margins that rule 2 allows, and stones as far out as any that's dealt.
const houses = {
  "the edges": [
    red(192, 20), red(192, 290), red(192, 160), red(204, 330), yellow(204, 50), yellow(209, 90),
    yellow(209, 270), yellow(252, 180), red(252, 125), yellow(252, 235),
  ],
  "a crowd": [
    yellow(10, 300), red(30, 120), yellow(50, 30), red(70, 210), yellow(122, 0), red(165, 359),
  ],
};

// Starts the page from a first end with these stones. A mistake that's open brings its guide.
async function show(page, stones, { mistake, stage = "counting" } = {}) {
  const lessons = { count_lesson: mistake ?? "wrong_scorer", hang_lesson: "wrong_row" };
  const game = {
    learner: { open: mistake ? [mistake] : [] },
    board: { ends: [] },
    posted: [],
    current: { house: { stones }, ...lessons },
    stage,
  };
  await page.run((text) => localStorage.setItem("hang-the-score", text), JSON.stringify(game));
  await page.load();
}

function pointAt({ distance, bearing }, from = { x: 0, y: 0 }) {
  const angle = (bearing * Math.PI) / 180;
  return { x: from.x + distance * Math.sin(angle), y: from.y - distance * Math.cos(angle) };
}

function colorsAround(sheet, stone, distance) {
  const around = (_, step) => pointAt({ distance, bearing: step * 10 }, pointAt(stone));
  return Array.from({ length: 36 }, around).map(sheet.colorAt);
}

// Each stone is whole, in its place, and in its own team's color and not the other's.
function checkStones(sheet, stones) {
  for (const stone of stones) {
    const name = `the ${stone.team} stone at ${stone.distance} cm and ${stone.bearing} degrees`;
    const body = [3, 5, 7, 9].flatMap((distance) => colorsAround(sheet, stone, distance));
    const share = body.filter((color) => color === stone.team).length / body.length;
    assert(share > 0.8, `${name} doesn't look ${stone.team}`);
    assert(!body.includes(stone.team === "red" ? "yellow" : "red"), `${name} has both colors`);

    for (const color of colorsAround(sheet, stone, 15 - blur)) {
      assert(["gray", "dark", stone.team].includes(color), `the edge of ${name} is ${color}`);
    }
  }
}

// Everywhere else there's only ring or white ice. So no stone looks wider than it is, no gap is
// filled in, and nothing else could be taken for a stone.
function checkIce(sheet, stones) {
  const rings = [[15, "white"], [61, "green"], [122, "white"], [183, "blue"], [Infinity, "white"]];
  const middles = stones.map((stone) => pointAt(stone));
  for (let y = -200; y <= 268; y++) {
    for (let x = -225; x <= 225; x++) {
      const distance = Math.hypot(x, y);
      const toLinesAndEdges = [x, y, y + 183, ...rings.map(([radius]) => distance - radius)];
      if (distance > 270 || toLinesAndEdges.some((gap) => Math.abs(gap) <= blur)) continue;
      if (middles.some((middle) => apart(middle, { x, y }) <= 15 + blur)) continue;

      const [, expected] = rings.find(([radius]) => distance < radius);
      const seen = sheet.colorAt({ x, y });
      if (seen !== expected) assert.fail(`(${x}, ${y}) is ${seen}, and should be ${expected}`);
    }
  }
}

// Whether white shows on the shortest way from a magnified stone's rim to the outer ring.
function showsGap(picture, team) {
  const middle = { x: picture.width / 2, y: picture.height / 2 };
  const inGlass = (color) =>
    pointsOf(picture, color).filter((point) => apart(point, middle) < 0.44 * picture.width);
  const [cap, ring] = [inGlass(team), inGlass("blue")];
  assert(cap.length > 0 && ring.length > 0, "the glass doesn't show both the stone and the ring");

  const nearest = (points, to) => points.reduce((a, b) => (apart(a, to) < apart(b, to) ? a : b));
  const to = nearest(ring, boxAround(cap));
  const from = nearest(cap, to);
  const way = Array.from({ length: 20 }, (_, step) => step / 20).map((part) =>
    colorAt(picture, from.x + (to.x - from.x) * part, from.y + (to.y - from.y) * part),
  );
  return way.includes("white");
}

const shareOf = (picture, color) => pointsOf(picture, color).length / picture.width / picture.height;

// Runs in the page, and returns whether the key was left to the browser.
function press(key) {
  const event = new KeyboardEvent("keydown", { ...key, bubbles: true, cancelable: true });
  return document.activeElement.dispatchEvent(event);
}

async function test(title, body) {
  try {
    await body();
    console.log(`ok: ${title}`);
  } catch (error) {
    console.log(`FAILED: ${title}: ${error.message}`);
    process.exitCode = 1;
  }
}

await withPage(async (page) => {
  for (const [width, height] of windows) {
    await page.resize(width, height);
    for (const [name, stones] of Object.entries(houses)) {
      await test(`the picture of ${name} is true at ${width}x${height}`, async () => {
        await show(page, stones);
        const sheet = findSheet(await page.look("#house"));
        assert((6 * sheet.pixelsPerCm) / density >= 3.5, "6 cm is under 3.5 CSS pixels");
        checkStones(sheet, stones);
        checkIce(sheet, stones);
      });
    }
  }

  await page.resize(390, 800);
  const [edges, crowd] = [houses["the edges"], houses["a crowd"]];

  await test("a guide's arrows leave each near miss's gap white", async () => {
    await show(page, edges, { mistake: "counted_outside" });
    assert(shareOf(await page.look(".arrow"), "purple") > 0.15, "no arrow shows");
    const sheet = findSheet(await page.look("#house"));
    for (const { bearing } of edges.filter((stone) => stone.distance >= 204)) {
      assert.equal(sheet.colorAt(pointAt({ distance: 186, bearing: bearing + 1 })), "white");
    }
  });

  await test("the arrow to the nearest stone doesn't lie on the stone behind it", async () => {
    await show(page, [red(40, 45), yellow(73, 45)], { mistake: "wrong_scorer" });
    checkStones(findSheet(await page.look("#house")), [yellow(73, 45)]);
  });

  await test("an arrow to a stone by the picture's edge is as whole as any other", async () => {
    const shares = [];
    for (const stone of [red(205, 150), red(252, 180), red(209, 90)]) {
      await show(page, [stone], { mistake: "counted_outside" });
      shares.push(shareOf(await page.look("#house"), "purple"));
    }
    assert(Math.min(...shares) > 0.9 * Math.max(...shares), "one is cut off");
  });

  await test("the magnifying glass shows a gap for a near miss, and none for a biter", async () => {
    await show(page, edges, { mistake: "missed_biter" });
    assert(!showsGap(await page.look(".close-up:first-child svg"), "red"), "the biter has a gap");
    assert(showsGap(await page.look(".close-up:last-child svg"), "red"), "the near miss has none");
  });

  await test("the shade begins at the opponent's nearest stone", async () => {
    await show(page, [yellow(30, 200), red(90, 300)], { mistake: "past_opponent" });
    const sheet = findSheet(await page.look("#house"));
    const seen = [86, 94, 200].map((distance) => sheet.colorAt(pointAt({ distance, bearing: 45 })));
    assert.deepEqual(seen, ["white", "gray", "gray"]);
  });

  await test("each team's buttons and row have the color of its stones", async () => {
    await show(page, crowd);
    for (const [team, color] of [["Red", "red"], ["Yellow", "yellow"]]) {
      for (const label of [`${team} scores 2`, `${team} 2`, `${team} 12`]) {
        const picture = await page.look(`[aria-label="${label}"]`);
        assert(shareOf(picture, color) > 0.4, `${label} doesn't look ${color}`);
      }
    }
  });

  await test("the team that's chosen with a key is lit, and the other isn't", async () => {
    await show(page, crowd);
    await page.look(".pad");
    await page.run(press, { key: "Y" });
    assert(shareOf(await page.look(".calls.team-yellow"), "blue") > 0.15, "Yellow isn't lit");
    assert(shareOf(await page.look(".calls.team-red"), "blue") < 0.01, "Red is lit");
  });

  await test("the browser gets every arrow but a bare one at the board", async () => {
    for (const stage of ["counting", "hanging"]) {
      await show(page, crowd, { stage });
      await page.look(".board");
      for (const key of ["ArrowLeft", "ArrowRight", "ArrowUp", "ArrowDown"]) {
        for (const modifier of ["altKey", "ctrlKey", "metaKey"]) {
          assert(await page.run(press, { key, [modifier]: true }), `${modifier} ${key} is taken`);
        }
        assert.equal(await page.run(press, { key }), stage === "counting");
      }
    }
  });

  await test("a card that's hung shows on its hook, with a dark number", async () => {
    await show(page, crowd, { stage: "hanging" });
    assert(shareOf(await page.look("#hook-yellow-1"), "white") < 0.01, "the hook isn't bare");
    await page.run(() => document.querySelector("#hook-yellow-1").click());
    const card = await page.look("#hook-yellow-1 .end-card");
    assert(shareOf(card, "white") > 0.6 && shareOf(card, "dark") > 0.03, "it can't be read");
  });

  await test("a typed total is lit, and a wrong one rings the card and lights its hook", async () => {
    await show(page, [red(20, 0), red(60, 90)], { stage: "hanging" });
    await page.look(".board");
    await page.run(() => document.querySelector("#hook-red-2").click());
    assert(shareOf(await page.look("#hook-red-2"), "blue") < 0.01, "the hook is lit too soon");
    await page.run(press, { key: "0" });
    assert(shareOf(await page.look(".total"), "blue") > 0.4, "the total isn't lit");
    await page.run(press, { key: "Enter" });
    const hook = await page.look("#hook-red-2");
    assert(shareOf(hook, "blue") > 0.2 && shareOf(hook, "purple") > 0.05, "the marks don't show");
  });
});
