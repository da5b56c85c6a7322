// Summarizes last month's order numbers, and then checks this month's against the masks.

import shapes { Mask, Options }

const last_month = """
  KD-4821 QB-1937 MX-5502 TR-7164 AB-3390 ZP-2048 HN-6675 KD-4821 WE-8813 JU-9256 LC-1409 GV-7731
  INV/2026/17 INV/2026/203 INV/2026/88 INV/2026/451 INV/2026/9 INV/2026/36
  kd4821 n/a
  """

const this_month = "RS-1180 INV/2026/512 INV/2027/1 RS-118O"

fn main() {
  summary = shapes.summarize(last_month.words().list(), Options { max_masks: 2 })
  for format in summary.formats { Console.print("{format.count} like {format.mask}") }
  for outlier in summary.outliers { Console.print("{outlier.count} outlier: {outlier.value}") }

  // Masks can be kept as text, and read back in a later run.
  saved = summary.masks().map(mask => mask.text())
  known = saved.map(text => Mask.parse(text))

  for outlier in shapes.apply(known, this_month.words().list()).outliers {
    Console.print("new and unfamiliar: {outlier.value}")
  }
}
