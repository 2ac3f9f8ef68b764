#!/usr/bin/env node
// Whatever the screen, and whatever the player does while the graphics are away, every picture ends
// up as it would have been. A tour of the screens is taken twice, once with a reset at each step.
import { check, game, looksTheSame, withTab } from "./chromium.mjs";

const tour = {
  "the first screen": () => {},
  "going from there to dusk": (tab) => tab.click(".briefing button"),
  "choosing a place and a moment": async (tab) => {
    await tab.click("[value=grotto]");
    await tab.slideTo(2);
  },
  "choosing a fish": (tab) => tab.click(".home"),
  "starting a day": (tab) => tab.click(".summary .primary"),
  "a change of the window's size": (tab) => tab.resize(1300, 740),
  "a pause": (tab) => tab.click("[aria-label=Pause]"),
};

await withTab(async (tab) => {
  const expected = {};
  await tab.open(game(2), 960, 900);
  for (const [name, step] of Object.entries(tour)) {
    await step(tab);
    await tab.drawFrame();
    expected[name] = await tab.picture();
  }

  await tab.open(game(2), 960, 900);
  await tab.drawFrame();
  await tab.drawFrame();
  for (const [name, step] of Object.entries(tour)) {
    await tab.crashGraphics();
    await step(tab);
    await tab.drawFrame();
    const picture = await tab.pictureOnceGraphicsAreBack();
    check(`a reset during ${name}`, looksTheSame(picture, expected[name]));
  }
});
