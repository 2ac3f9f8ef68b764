#!/usr/bin/env node
// A second after the browser has its graphics back, every picture is as it was.
import { check, game, looksTheSame, withTab } from "./chromium.mjs";

await withTab(async (tab) => {
  async function checkReset(when) {
    const before = await tab.picture();
    await tab.crashGraphics();
    const after = await tab.pictureOnceGraphicsAreBack();
    check(`a reset ${when} changes nothing`, looksTheSame(after, before));
  }

  await tab.open(game(0), 1280, 720);
  await tab.click(".briefing button");
  for (let frame = 0; frame <= 16; frame++) await tab.drawFrame(250);
  check("day 1 is 4 s old", (await tab.text("#daylight")) === "71 s");
  await checkReset("during a day");
  await tab.click("[aria-label=Pause]");
  await checkReset("for the second time, in a pause,");

  await tab.open(game(2), 1280, 1000);
  await tab.click(".briefing button");
  await tab.click("[value=sandbar]");
  await tab.slideTo(3);
  await checkReset("at dusk");
  check("the Sandbar is still chosen", (await tab.text(".chosen .name")) === "The Sandbar");
  check("it's still moment 3", (await tab.text("#when")).endsWith("moment 3 of 4"));
});
