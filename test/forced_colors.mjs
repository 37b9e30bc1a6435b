#!/usr/bin/env node
// Looks at the page's pixels in high-contrast mode, which a page test can't turn on.
import { withTab } from "./lib/chromium.mjs";

// WCAG's least contrast, for words and for marks.
const readable = 4.5, visible = 3;

function luminance(color) {
  const linear = (part) => (part <= 0.04045 ? part / 12.92 : ((part + 0.055) / 1.055) ** 2.4);
  const [red, green, blue] = [16, 8, 0].map((shift) => linear(((color >> shift) & 255) / 255));
  return 0.2126 * red + 0.7152 * green + 0.0722 * blue;
}

function contrast(one, other) {
  const ratio = (luminance(one) + 0.05) / (luminance(other) + 0.05);
  return Math.max(ratio, 1 / ratio);
}

// Each of these takes a box's colors, with the commonest first.
const canBeRead = (colors) => colors.some((color) => contrast(color, colors[0]) >= readable);
const showsOn = (paper, colors) => colors.some((color) => contrast(color, paper) >= visible);

function expect(holds, what) {
  if (holds) return;
  console.error(`failed: ${what}`);
  process.exitCode = 1;
}

await withTab(async ({ send, run, visit }) => {
  // The window is tall enough for the whole page.
  const size = { width: 1280, height: 4000, deviceScaleFactor: 2, mobile: false };
  await send("Emulation.setDeviceMetricsOverride", size);

  function setColors(scheme, forced) {
    const features = [
      { name: "prefers-color-scheme", value: scheme },
      { name: "forced-colors", value: forced },
      { name: "prefers-reduced-motion", value: "reduce" },
    ];
    return send("Emulation.setEmulatedMedia", { features });
  }

  // Takes a picture, and keeps it in the page for `colorsIn`.
  async function look() {
    await run(() => Promise.allSettled(document.getAnimations().map((moving) => moving.finished)));
    const { data } = await send("Page.captureScreenshot", { optimizeForSpeed: true });
    await run(async (base64) => {
      const bytes = Uint8Array.from(atob(base64), (letter) => letter.charCodeAt(0));
      const picture = await createImageBitmap(new Blob([bytes]));
      const canvas = new OffscreenCanvas(picture.width, picture.height);
      window.picture = canvas.getContext("2d", { willReadFrequently: true });
      window.picture.drawImage(picture, 0, 0);
    }, data);
  }

  // The colors in a box of that picture, as 0xRRGGBB, with the commonest first.
  const colorsIn = (box) => run(({ x, y, width, height }) => {
    const inside = [x + 1, y + 1, width - 2, height - 2].map((part) => part * devicePixelRatio);
    const pixels = new DataView(window.picture.getImageData(...inside).data.buffer);
    const counts = new Map();
    for (let at = 0; at < pixels.byteLength; at += 4) {
      const color = pixels.getUint32(at) >>> 8;
      counts.set(color, (counts.get(color) ?? 0) + 1);
    }
    return [...counts.keys()].sort((one, other) => counts.get(other) - counts.get(one));
  }, box);

  const colorsOf = async (selector) => colorsIn(await run(
    (selector) => document.querySelector(selector).getBoundingClientRect().toJSON(),
    selector,
  ));

  const lineColor = (paint) => run((paint) => {
    const { stroke } = getComputedStyle(document.querySelector(`#years polyline.paint-${paint}`));
    return stroke.match(/\d+/g).reduce((color, part) => color * 256 + Number(part), 0);
  }, paint);

  async function checkExample(scheme) {
    await visit();
    await look();
    const [paper] = await colorsOf("h1");

    const chosen = ".tile[aria-pressed=true]";
    for (const part of ["span", "strong", "small"]) {
      expect(canBeRead(await colorsOf(`${chosen} ${part}`)), `${scheme}: the chosen tile's ${part} can be read`);
    }
    const [[tile], [other]] = [await colorsOf(chosen), await colorsOf(".tile[aria-pressed=false]")];
    expect(contrast(tile, other) >= visible, `${scheme}: the chosen tile stands out`);

    for (const paint of ["orange", "teal"]) {
      const line = await lineColor(paint);
      expect(contrast(line, paper) >= visible, `${scheme}: the ${paint} line shows`);
      for (const mark of [`.entry .track .paint-${paint}`, `#verdict .paint-${paint} .bar`, `.readout .paint-${paint}`]) {
        expect((await colorsOf(mark)).includes(line), `${scheme}: ${mark} has its line's color`);
      }
    }

    const bar = "#days .season:last-child .bar";
    const [electric, fuel] = [await colorsOf(`${bar} .electric`), await colorsOf(`${bar} .fuel`)];
    expect(showsOn(paper, electric), `${scheme}: the winter commute has an electric part`);
    expect(showsOn(paper, fuel) && !fuel.includes(electric[0]), `${scheme}: the winter commute has a fuel part`);
  }

  for (const scheme of ["light", "dark"]) {
    await setColors(scheme, "active");
    await checkExample(scheme);
  }
});
