#!/usr/bin/env node
// Looks at the page's pixels in high-contrast mode, which a page test can't turn on.
import { withTab } from "./lib/chromium.mjs";

// WCAG's least contrast, for words and for marks.
const readable = 4.5, visible = 3;

function luminance(color) {
  const linear = (part) => (part <= 0.04045 ? part / 12.92 : ((part + 0.055) / 1.055) ** 2.4);
  const [red, green, blue] = [16, 8, 0].map((shift) => linear(((color >> shift) & 255) / 255));
  return 0.2126 * red + 0.7152 * green + 0.0722 * blue;
}

function contrast(one, other) {
  const ratio = (luminance(one) + 0.05) / (luminance(other) + 0.05);
  return Math.max(ratio, 1 / ratio);
}

// Each of these takes a box's colors, with the commonest first.
const canBeRead = (colors) => colors.some((color) => contrast(color, colors[0]) >= readable);
const showsOn = (paper, colors) => colors.some((color) => contrast(color, paper) >= visible);

function expect(holds, what) {
  if (holds) return;
  console.error(`failed: ${what}`);
  process.exitCode = 1;
}

// The functions from here to `screens` run in the page.

// Each line of words that shows, except on a disabled button or behind a dialog.
function linesOfWords() {
  const top = document.querySelector("dialog[open]") ?? document.body;
  const walker = document.createTreeWalker(top, NodeFilter.SHOW_TEXT), lines = [];
  while (walker.nextNode()) {
    const { data: words, parentElement: parent } = walker.currentNode;
    if (!words.trim() || !parent.checkVisibility() || parent.closest(":disabled, .sr-only")) continue;
    const range = new Range();
    range.selectNode(walker.currentNode);
    for (const box of range.getClientRects()) {
      if (box.width > 6) lines.push({ words, box: box.toJSON() });
    }
  }
  return lines;
}

// The fill of each mark that has no words, and so has only its color to say anything with.
function fillsOfMarks() {
  return [...document.querySelectorAll("main :is(span, div):empty")].map((mark) => {
    const { backgroundColor, backgroundImage } = getComputedStyle(mark);
    return { mark: mark.outerHTML, fill: `${backgroundColor} ${backgroundImage}` };
  });
}

function press(words) {
  const controls = [...document.querySelectorAll("button, summary, label")];
  controls.find((control) => control.textContent.trim() === words).click();
}

function type(label, text, leaves) {
  const field = document.querySelector(`[aria-label="${label}"]`);
  field.value = text;
  field.dispatchEvent(new InputEvent("input", { bubbles: true }));
  if (leaves) field.dispatchEvent(new FocusEvent("blur"));
}

// The steps to each screen, which go on from the screen before.
const screens = {
  "the example": [],
  "the table, and another tile": [[press, "Year by year"], [() => document.querySelectorAll(".tile")[1].click()]],
  "skipped charges": [[press, "Energy"], [press, "Charge only when it pays"]],
  "a refused entry": [[type, "Electricity at home", "0.13", true], [type, "Winter range loss", "0.25"]],
  "the cars, and a warning": [[press, "Cars"], [type, "Gasoline car: Resale value", "0", true]],
  "a damaged link": [[() => { location.hash = "damaged"; }]],
  "a question": [[press, "Reset"]],
};

await withTab(async ({ send, run, visit }) => {
  // The window is tall enough for the whole page.
  const size = { width: 1280, height: 4000, deviceScaleFactor: 2, mobile: false };
  await send("Emulation.setDeviceMetricsOverride", size);

  function setColors(scheme, forced) {
    const features = [
      { name: "prefers-color-scheme", value: scheme },
      { name: "forced-colors", value: forced },
      { name: "prefers-reduced-motion", value: "reduce" },
    ];
    return send("Emulation.setEmulatedMedia", { features });
  }

  // Takes a picture, and keeps it in the page for `colorsIn`.
  async function look() {
    await run(() => document.getAnimations().forEach((fade) => fade.finish()));
    const { data } = await send("Page.captureScreenshot", { optimizeForSpeed: true });
    await run(async (base64) => {
      const bytes = Uint8Array.from(atob(base64), (letter) => letter.charCodeAt(0));
      const picture = await createImageBitmap(new Blob([bytes]));
      const canvas = new OffscreenCanvas(picture.width, picture.height);
      window.picture = canvas.getContext("2d", { willReadFrequently: true });
      window.picture.drawImage(picture, 0, 0);
    }, data);
  }

  // The colors in a box of that picture, as 0xRRGGBB, with the commonest first.
  const colorsIn = (box) => run(({ x, y, width, height }) => {
    const inside = [x + 1, y + 1, width - 2, height - 2].map((part) => part * devicePixelRatio);
    const pixels = new DataView(window.picture.getImageData(...inside).data.buffer);
    const counts = new Map();
    for (let at = 0; at < pixels.byteLength; at += 4) {
      const color = pixels.getUint32(at) >>> 8;
      counts.set(color, (counts.get(color) ?? 0) + 1);
    }
    return [...counts.keys()].sort((one, other) => counts.get(other) - counts.get(one));
  }, box);

  const colorsOf = async (selector) => colorsIn(await run(
    (selector) => document.querySelector(selector).getBoundingClientRect().toJSON(),
    selector,
  ));

  const lineColor = (paint) => run((paint) => {
    const { stroke } = getComputedStyle(document.querySelector(`#years polyline.paint-${paint}`));
    return stroke.match(/\d+/g).reduce((color, part) => color * 256 + Number(part), 0);
  }, paint);

  async function checkExample(scheme) {
    await visit();
    await look();
    const [paper] = await colorsOf("h1");

    const chosen = ".tile[aria-pressed=true]";
    for (const part of ["span", "strong", "small"]) {
      expect(canBeRead(await colorsOf(`${chosen} ${part}`)), `${scheme}: the chosen tile's ${part} can be read`);
    }
    const [[tile], [other]] = [await colorsOf(chosen), await colorsOf(".tile[aria-pressed=false]")];
    expect(contrast(tile, other) >= visible, `${scheme}: the chosen tile stands out`);

    for (const paint of ["orange", "teal"]) {
      const line = await lineColor(paint);
      expect(contrast(line, paper) >= visible, `${scheme}: the ${paint} line shows`);
      for (const mark of [`.entry .track .paint-${paint}`, `#verdict .paint-${paint} .bar`, `.readout .paint-${paint}`]) {
        expect((await colorsOf(mark)).includes(line), `${scheme}: ${mark} has its line's color`);
      }
    }

    const bar = "#days .season:last-child .bar";
    const [electric, fuel] = [await colorsOf(`${bar} .electric`), await colorsOf(`${bar} .fuel`)];
    expect(showsOn(paper, electric), `${scheme}: the winter commute has an electric part`);
    expect(showsOn(paper, fuel) && !fuel.includes(electric[0]), `${scheme}: the winter commute has a fuel part`);
  }

  async function checkScreens(scheme) {
    await visit();
    for (const [screen, steps] of Object.entries(screens)) {
      for (const step of steps) {
        await run(...step);
        await run(() => new Promise(requestAnimationFrame));
      }

      await setColors(scheme, "none");
      const ordinary = await run(fillsOfMarks);
      await setColors(scheme, "active");
      await look();
      const [marks, lines] = [await run(fillsOfMarks), await run(linesOfWords)];
      expect(marks.length > 0 && lines.length > 0, `${scheme}, ${screen}: there's something to look at`);
      for (const [index, { mark, fill }] of marks.entries()) {
        const isUnfilled = ordinary[index].fill === "rgba(0, 0, 0, 0) none";
        expect(isUnfilled || fill === ordinary[index].fill, `${scheme}, ${screen}: ${mark} keeps its fill`);
      }
      for (const { words, box } of lines) {
        expect(canBeRead(await colorsIn(box)), `${scheme}, ${screen}: "${words}" can be read`);
      }
    }
  }

  for (const scheme of ["light", "dark"]) {
    await setColors(scheme, "active");
    await checkExample(scheme);
    await checkScreens(scheme);
  }
});
