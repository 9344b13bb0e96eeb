#!/usr/bin/env node
// A choice that's five seconds old outlasts a killed browser.
import { setTimeout as sleep } from "node:timers/promises";
import { serve, withBrowser } from "./support/browser.mjs";

const url = await serve();

// Chromium writes out a site's first saves after five seconds, and later ones about once a minute.
// So a choice is only at risk once this has gone by.
const untilFirstWrite = 7_000;

async function crash(browser) {
  await sleep(5_000);
  await browser.kill();
  return browser.open(url);
}

await withBrowser(async (browser) => {
  let tab = await browser.open(url);
  await tab.click("Clear the sheet");
  await tab.add("50");
  await sleep(untilFirstWrite);
  await tab.strike("50", ", in stack A");
  tab = await crash(browser);
  await tab.expect(() => tab.texts(".column, .struck"), ["A 20 30 50", "50"], "a strike");
});
