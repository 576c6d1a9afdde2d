#!/usr/bin/env node
// In either font, a phone's one screen holds all 5,460 unfinished sheets. To run it:
//     stet build && SITE=site/tmp/site slow/every_sheet.mjs
import { expectFitInFont, fonts } from "../test/support/one_screen.mjs";
import { sheetsWith } from "../test/support/sheets.mjs";

const sheets = [0, 1, 2, 3, 4, 5].flatMap(sheetsWith);
const halves = [0, 1].map((half) => sheets.filter((_, i) => i % 2 === half));
await Promise.all(fonts.flatMap((font) => halves.map((half) => expectFitInFont(font, half))));
