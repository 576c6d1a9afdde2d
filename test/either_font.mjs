#!/usr/bin/env node
// In either font, a phone's one screen holds every fresh sheet, and a spread of the others.
// slow/every_sheet.mjs tries them all.
import { expectOneScreen } from "./support/one_screen.mjs";
import { sheetsWith } from "./support/sheets.mjs";

// These have the most lines of words and hint together.
const tallest = ["?cuts=gsgw", "?cuts=ssgw"];
const spread = [2, 3, 4, 5].flatMap(sheetsWith).filter((_, i) => i % 61 === 0);
const sheets = [...sheetsWith(0), ...sheetsWith(1), ...tallest, ...spread];
await Promise.all(["Liberation Serif", "DejaVu Serif"].map((font) => expectOneScreen(font, sheets)));
