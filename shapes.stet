// Turns a column of strings into a few readable format masks.

pub module

import ./src/masks

pub type Mask = masks.Mask
pub type BadMask = masks.BadMask
