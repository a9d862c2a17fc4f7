import ./samples { small_job }
import ./workshop { Refusal }

fn report_on(source: [u8]) -> Text {
  job = workshop.read(source)
  write(job.orders.keys(), purchase.compare(job), all_rows: true)
}

test "a job with no orders needs no cloth" {
  (before_orders, _) = small_job.cut_text(`"orders"`)
  expect report_on(before_orders + `"orders": {}}`) == """
    Color  Old estimate  Cutting length     Difference
    red         0.000 m         0.000 m  0.000 m spare
    gold        0.000 m         0.000 m  0.000 m spare

    No order would have run short.

    """
}

// Any other failure, such as one in Python, fails these tests, as does a panic.
test "a job at the ends of its ranges is reported or refused" {
  source = small_job
    .replace(`"seam_cm": 1`, `"seam_cm": ` + each("0", "100000000"))
    .replace(`"waist_cm": 70`, `"waist_cm": ` + each("0.1", "100000000"))
    .replace("[40, 15]", each("[0.1, 0.1]", "[10000000, 99999000]"))
    .replace(`360, "segments": 4`, each(`1, "segments": 1`, `1000000000, "segments": 333333333`))
    .replace(`"fullness": 2`, `"fullness": ` + each("1", "10000000"))
    .replace(`"width_cm": 140`, `"width_cm": ` + each("4.1", "100000000"))
    .replace(`"width_cm": 150`, `"width_cm": ` + each("2.1", "100000000"))
    .replace(`"M": 2`, `"M": ` + each("1", "999999999"))
  _ = report_on(source) catch Refusal(_) { "" }
}

test "a damaged job is reported or refused" (position: u16, new_byte: u8?) {
  var source = copy small_job.bytes
  index = Int(position) % source.size
  if new_byte is some(byte) { source[index] = byte } else { source.truncate(index) }
  _ = report_on(source) catch Refusal(_) { "" }
}
