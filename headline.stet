// Puts headings into title or sentence case under a house style.

pub module
