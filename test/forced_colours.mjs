#!/usr/bin/env node
// With a high-contrast theme, what the page marks can be seen without colour.
import { serve, withBrowser } from "./support/browser.mjs";

const url = await serve();

// A mark of fewer pixels than this isn't plain to see.
const plainMark = 40;

// A picture of an element in black and white, with a 1 for each light pixel.
async function picture(tab, selector) {
  const clip = await tab.run((selector) => {
    document.activeElement.blur();
    const { x, y, width, height } = document.querySelector(selector).getBoundingClientRect();
    return { x: x + scrollX, y: y + scrollY, width, height, scale: 1 };
  }, selector);
  const { data } = await tab.send("Page.captureScreenshot", { clip });
  return tab.run(async (png) => {
    const bytes = Uint8Array.from(atob(png), (char) => char.charCodeAt(0));
    const image = await createImageBitmap(new Blob([bytes]));
    const canvas = new OffscreenCanvas(image.width, image.height).getContext("2d");
    canvas.drawImage(image, 0, 0);
    const { data } = canvas.getImageData(0, 0, image.width, image.height);
    const isLight = (at) => data[at] + data[at + 1] + data[at + 2] > 3 * 127;
    return Array.from({ length: data.length / 4 }, (_, pixel) => Number(isLight(4 * pixel)));
  }, data);
}

function difference(one, other) {
  return one.filter((pixel, at) => pixel !== other[at]).length;
}

function expect(holds, complaint) {
  if (holds) return;
  console.error(complaint);
  process.exitCode = 1;
}

function expectAllToDiffer(pictures, what) {
  const states = Object.keys(pictures);
  states.forEach((state, at) => {
    for (const other of states.slice(0, at)) {
      const pixels = difference(pictures[state], pictures[other]);
      expect(pixels >= plainMark, `${what}: ${state} and ${other} differ by ${pixels} pixels`);
    }
  });
}

async function checkTheBox(tab, theme) {
  const block = ".lining ul:last-child li:nth-child(5) .block";
  const pictures = { free: await picture(tab, block) };
  const size = await picture(tab, `${block} .size`);
  await tab.strike("50");
  pictures.struck = await picture(tab, block);
  const covered = difference(size, await picture(tab, `${block} .size`));
  expect(covered < 5, `${theme}: a strike changes ${covered} pixels of the size`);

  await tab.click("Undo");
  await tab.add("50");
  pictures.held = await picture(tab, block);
  await tab.click("Pin 50 in stack B");
  pictures.pinned = await picture(tab, block);
  expectAllToDiffer(pictures, `${theme}, a block`);
}

async function checkTheSums(tab, theme) {
  const figure = "[aria-label='Stack A'] .line";
  const pictures = { plain: await picture(tab, figure) };
  await tab.strike("5", ", in stack A");
  await tab.click("Undo");
  pictures.moved = await picture(tab, figure);
  await tab.click("Pin 5 in stack A");
  pictures.pinned = await picture(tab, figure);
  expectAllToDiffer(pictures, `${theme}, a figure`);
}

async function checkTheSittings(tab, theme) {
  await tab.click("Move stack B");
  await tab.click("Move to a new sitting");
  const pictures = { shown: await picture(tab, "[role=tab]") };
  await tab.click("Sitting 2 B");
  pictures.hidden = await picture(tab, "[role=tab]");
  expectAllToDiffer(pictures, `${theme}, a sitting`);
}

for (const theme of ["light", "dark"]) {
  await withBrowser(async (browser) => {
    const tab = await browser.open(url);
    const features = [
      { name: "forced-colors", value: "active" },
      { name: "prefers-color-scheme", value: theme },
      { name: "prefers-reduced-motion", value: "reduce" },
    ];
    await tab.send("Emulation.setEmulatedMedia", { features });
    await tab.click("Clear the sheet");
    await tab.add("25");
    for (const check of [checkTheBox, checkTheSums, checkTheSittings]) await check(tab, theme);
  });
}
