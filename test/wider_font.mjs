#!/usr/bin/env node
// In DejaVu Serif, a phone's one screen holds fresh sheets, and those with the longest hints.
import { expectOneScreen } from "./support/one_screen.mjs";

const sheets = ["?cuts=", "?opening=train&cuts=", "?cuts=swsss", "?cuts=wgwgg"];
await expectOneScreen("DejaVu Serif", sheets);
