#!/usr/bin/env node
// A choice that's five seconds old outlasts a killed browser.
import { setTimeout as sleep } from "node:timers/promises";
import { serve, withBrowser } from "./support/browser.mjs";

const url = await serve();

// Chromium writes out a site's first saves after five seconds, and later ones about once a minute.
// So a choice is only at risk once this has gone by.
const untilFirstWrite = 7_000;

async function crash(browser) {
  await sleep(5_000);
  await browser.kill();
  return browser.open(url);
}

async function aStrike(browser) {
  let tab = await browser.open(url);
  await tab.click("Clear the sheet");
  await tab.add("50");
  await sleep(untilFirstWrite);
  await tab.strike("50", ", in stack A");
  tab = await crash(browser);
  await tab.expect(() => tab.texts(".column, .struck"), ["A 20 30 50", "50"], "a strike");
}

// The browser has none of this sheet's saves on disk, but it does have an earlier release's.
async function anEarlierSheet(browser) {
  const box = { unit: "millimetre", rows: [[1e6, 2e6, 3e6]] };
  const stacks = [{ letter: 0, length: 3e6, blocks: [3e6] }];
  const sheet = { stet_version: 2, sittings: [{ box, struck: [], limit: 2, stacks }] };
  let tab = await browser.open(url);
  await tab.run((text) => localStorage.setItem("bench", text), JSON.stringify(sheet));
  await tab.visit(url);
  await sleep(untilFirstWrite);
  await tab.strike("3", ", in stack A");
  tab = await crash(browser);
  await tab.expect(() => tab.texts(".column, .struck"), ["A 1 2 3", "3"], "an earlier sheet");
}

async function twoTabsAndUndo(browser) {
  const first = await browser.open(url);
  await first.click("Clear the sheet");
  await first.add("50");
  await sleep(untilFirstWrite);
  const second = await browser.open(url);
  await second.strike("50", ", in stack A");
  await first.send("Page.bringToFront");
  await first.strike("20", ", in stack A");
  await first.strike("60");
  await first.click("Undo");
  const tab = await crash(browser);
  const wanted = ["A 10 40 50", "20", "50"];
  await tab.expect(() => tab.texts(".column, .struck"), wanted, "two tabs and Undo");
}

const runs = await Promise.allSettled([aStrike, anEarlierSheet, twoTabsAndUndo].map(withBrowser));
for (const { reason } of runs.filter((run) => run.status === "rejected")) {
  console.error(reason.message);
  process.exitCode = 1;
}
