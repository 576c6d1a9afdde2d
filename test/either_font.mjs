#!/usr/bin/env node
// In either font, a phone's one screen holds every fresh sheet, the fullest ones, and a spread of
// the others. slow/every_sheet.mjs tries them all.
import { expectFitInFont, fonts } from "./support/one_screen.mjs";
import { sheetsWith } from "./support/sheets.mjs";

const longestHints = ["?cuts=swsss", "?cuts=wgwgg"];
const mostLines = ["?cuts=gsgw", "?cuts=ssgw"]; // Of words and hint together.
const spread = [2, 3, 4, 5].flatMap(sheetsWith).filter((_, i) => i % 61 === 0);
const sheets = [...sheetsWith(0), ...sheetsWith(1), ...longestHints, ...mostLines, ...spread];
await Promise.all(fonts.map((font) => expectFitInFont(font, sheets)));
