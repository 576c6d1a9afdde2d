// Measures the one screen of unfinished sheets, by touch at 390 by 800, in a given font.
//
// site/src/phone.tests measures it too, but a page test can't set a font. That one has a mouse and
// Liberation Serif, where there's room for the title, so it insists on the title. This one has to
// pass in the wider font too, so it lets the title and the households' introductions give way.
import { withTab } from "./chromium.mjs";

export const fonts = ["Liberation Serif", "DejaVu Serif"];

// This runs in the page. It tries a sheet with and without its hint and each tracing, and returns
// what's wrong.
async function faultsOf(query) {
  const all = (selector) => [...document.querySelectorAll(selector)];
  const boxOf = (element) => element.getBoundingClientRect();
  const shows = (element) => boxOf(element).width > 1 && element.checkVisibility();
  const nameOf = (element) => `${element.tagName} "${element.textContent.slice(0, 30)}"`;
  const redraw = () => scheduler.yield();
  const press = (key) => {
    all("main")[0].dispatchEvent(new KeyboardEvent("keydown", { key, bubbles: true }));
    return redraw();
  };

  function linesOf(paragraph) {
    const range = new Range();
    range.selectNodeContents(paragraph);
    return [...range.getClientRects()];
  }

  function overlap(first, second) {
    const [a, b] = [boxOf(first), boxOf(second)];
    if (a.left >= b.right || b.left >= a.right || a.top >= b.bottom || b.top >= a.bottom) return false;
    if (!first.matches(".folded .held") || !second.matches(".welcome")) return true;

    // The folded paper is a wedge, and the welcome may lie under its slanting edge.
    const lines = [...second.children].flatMap(linesOf);
    return lines.some((line) => line.left < a.right && line.left - a.left < a.bottom - line.top);
  }

  const cuts = new URLSearchParams(query).get("cuts").length;

  function* faults(hasHint, isTraced) {
    const words = isTraced ? ".intention" : cuts === 0 ? ".problem" : ".episode";
    const needed = {
      "#opening, .date, .cuts": 3,
      ".paper .held": 1,
      ".welcome": cuts === 0 ? 1 : 0,
      ".hint": hasHint ? 1 : 0,
      ".second-thoughts button": 3,
      ".house h2, .house .mood": 8,
      [`.house ${words}`]: 4,
      ".scissors": 1,
    };
    const parts = all("h1, .house .about").filter(shows); // These may give way.
    for (const [selector, count] of Object.entries(needed)) {
      const found = all(selector).filter(shows);
      if (found.length !== count) yield `${selector} shows ${found.length} times`;
      parts.push(...found);
    }

    for (const part of [...parts, ...all(".scissors button")]) {
      const { left, top, right, bottom } = boxOf(part);
      if (left < 0 || top < 0 || right > 390 || bottom > 800) yield `${nameOf(part)} is cut off`;
    }

    for (const [i, part] of parts.entries()) {
      for (const other of parts.slice(i + 1)) {
        if (overlap(part, other)) yield `${nameOf(part)} overlaps ${nameOf(other)}`;
      }
    }

    for (const element of all(".courtyard :not(svg *)").filter(shows)) {
      const hasText = [...element.childNodes].some((node) => node instanceof Text && node.length);
      const size = parseFloat(getComputedStyle(element).fontSize);
      if (hasText && size < 14) yield `${nameOf(element)} is in ${size} px`;
    }

    const paper = boxOf(all(".paper")[0]);
    if (Math.min(paper.width, paper.height) < 120) yield "the paper is under 120 px";
    if (all(".day").length !== cuts) yield "the page shows another sheet";
  }

  history.replaceState(null, "", query);
  dispatchEvent(new PopStateEvent("popstate"));
  await redraw();

  const found = [];
  for (const tracing of ["", "1", "2", "3", "4"]) {
    if (tracing) await press(tracing);
    for (const hasHint of [false, true]) {
      scrollTo(0, 0);
      const state = `${query}${tracing && `, tracing ${tracing}`}${hasHint ? ", hint" : ""}`;
      for (const fault of faults(hasHint, tracing !== "")) found.push(`${state}: ${fault}`);
      await press("h");
    }
  }

  await press("z");
  return found;
}

async function setFont(font) {
  await new FontFace("installed", `local("${font}")`).load(); // This fails if it's missing.
  document.documentElement.style.setProperty("--font-sans", `"${font}"`);
  while (!document.querySelector("main")) await new Promise(requestAnimationFrame);
}

// Prints the first few faults, and makes the script fail if there are any.
export function expectFitInFont(font, queries) {
  return withTab(process.env.SITE, async (tab) => {
    const screen = { width: 390, height: 800, deviceScaleFactor: 1, mobile: true };
    const features = [{ name: "prefers-reduced-motion", value: "reduce" }];
    await tab.send("Emulation.setDeviceMetricsOverride", screen);
    await tab.send("Emulation.setTouchEmulationEnabled", { enabled: true });
    await tab.send("Emulation.setEmulatedMedia", { features });
    await tab.visit("/");
    await tab.run(setFont, font);

    const failures = [];
    for (const query of queries) {
      const faults = await tab.run(faultsOf, query);
      if (faults.length > 0) failures.push(faults[0]);
    }

    for (const failure of failures.slice(0, 10)) console.log(failure);
    console.log(`In ${font}, ${failures.length} of ${queries.length} sheets don't fit.`);
    if (failures.length > 0) process.exitCode = 1;
  });
}
