#!/usr/bin/env node
// Plays with forced colors on, light and dark, and reads the pixels of what has to be seen. It leaves
// its pictures in tmp/screenshots.
import { mkdirSync, writeFileSync } from "node:fs";
import { withFarm } from "./support/chromium.mjs";

// These three run in the page.

async function press(label) {
  const isIt = (button) => (button.ariaLabel ?? button.textContent.trim()) === label;
  const find = () => [...document.querySelectorAll("button")].find(isIt);
  while (!find()) await new Promise(requestAnimationFrame);
  find().click();
}

// The game is held still for its picture, without the sheet that a pause lays over the field.
async function holdAtCourage(percent) {
  const courage = () => document.querySelector(".courage .bar")?.ariaValueNow ?? 100;
  while (courage() > percent) await new Promise(requestAnimationFrame);
  [...document.querySelectorAll("button")].find((button) => button.textContent === "Pause").click();
  while (!document.querySelector(".paused")) await new Promise(requestAnimationFrame);
  document.querySelector(".paused").style.opacity = 0;
}

async function findUnseen(picture) {
  const bitmap = await createImageBitmap(new Blob([Uint8Array.from(atob(picture), (it) => it.charCodeAt(0))]));
  const pen = new OffscreenCanvas(bitmap.width, bitmap.height).getContext("2d");
  pen.drawImage(bitmap, 0, 0);

  // Whether a box has two pixels whose contrast is 3 to 1, as WCAG asks of a graphic.
  function hasContrast(x, y, width, height) {
    const { data } = pen.getImageData(Math.round(x), Math.round(y), Math.round(width), Math.round(height));
    const linear = (byte) => (byte <= 10 ? byte / 255 / 12.92 : ((byte / 255 + 0.055) / 1.055) ** 2.4);
    const lights = [];
    for (let i = 0; i < data.length; i += 4) {
      lights.push(0.05 + 0.2126 * linear(data[i]) + 0.7152 * linear(data[i + 1]) + 0.0722 * linear(data[i + 2]));
    }

    return Math.max(...lights) / Math.min(...lights) >= 3;
  }

  function checkBar(bar) {
    const [track, fill] = [bar, bar.firstChild].map((it) => it.getBoundingClientRect());
    const hasEdgeAt = (x) => hasContrast(x - 3, track.y + track.height / 2 - 0.5, 6, 1);
    return {
      "its two ends": hasEdgeAt(track.left) && hasEdgeAt(track.right),
      "how full it is": hasEdgeAt(bar.closest(".resolve") ? fill.left : fill.right),
      "its notch": !bar.closest(".courage") || hasEdgeAt(track.left + track.width / 2 + 1),
    };
  }

  function checkButton(button) {
    const boxes = [...button.querySelectorAll("svg")].map((icon) => icon.getBoundingClientRect());
    const texts = document.createTreeWalker(button, NodeFilter.SHOW_TEXT);
    while (texts.nextNode()) {
      const words = new Range();
      words.selectNode(texts.currentNode);
      if (words.toString().trim()) boxes.push(...words.getClientRects());
    }

    return { "all that's on it": boxes.every((box) => hasContrast(box.x, box.y, box.width, box.height)) };
  }

  const isOnScreen = (part) => part.getBoundingClientRect().bottom <= innerHeight;
  const parts = [...document.querySelectorAll(".bar, button:enabled:not(.paused *)")].filter(isOnScreen);
  if (!parts.some((part) => part.matches(".bar"))) return ["any bar"];
  return parts.flatMap((part) =>
    Object.entries(part.matches(".bar") ? checkBar(part) : checkButton(part))
      .filter(([, isSeen]) => !isSeen)
      .map(([what]) => `${part.ariaLabel ?? (part.textContent || part.parentNode.textContent)}: ${what}`),
  );
}

await withFarm({ seed: 7 }, async (tab) => {
  async function play(...labels) {
    for (const label of labels) await tab.run(press, label);
  }

  async function look(screen) {
    for (const theme of ["light", "dark"]) {
      const features = [{ name: "forced-colors", value: "active" }, { name: "prefers-color-scheme", value: theme }];
      await tab.send("Emulation.setEmulatedMedia", { features });
      await tab.run(() => document.getAnimations().forEach((it) => it.finish()));
      const { data } = await tab.send("Page.captureScreenshot");
      mkdirSync("tmp/screenshots", { recursive: true });
      writeFileSync(`tmp/screenshots/contrast-${screen}-${theme}.png`, data, "base64");
      for (const unseen of await tab.run(findUnseen, data)) {
        console.error(`${screen}, ${theme}: can't see ${unseen}`);
        process.exitCode = 1;
      }
    }
  }

  await play("Moss");
  await look("litter");
  await play("Fly", "Keep Fly", "Agnes", "Duchess");
  await look("plan");
  await play("Send Fly", "Away you go");
  await tab.run(holdAtCourage, 75);
  await look("above-the-notch");
  await tab.send("Emulation.setDeviceMetricsOverride", { width: 667, height: 331, deviceScaleFactor: 1, mobile: false });
  await look("sideways");
  await tab.send("Emulation.clearDeviceMetricsOverride");
  await play("Carry on");
  await tab.run(holdAtCourage, 40);
  await look("below-the-notch");
  await play("Call her home", "Sound");
  await look("debrief");
});
