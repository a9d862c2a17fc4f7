// The report: each color beside its old estimate, who runs short, and which rows are shown.
import ../main { run_on }
import ../old_estimate { OldEstimator }
import ../samples { small_job }

with main

test "the purchases are compared by color, with the rows behind each shortfall" {
  expect run_on(small_job) == 0
  expect Stdout.out == """
    Color  Old estimate  Cutting length     Difference
    red         1.940 m         5.484 m  3.544 m SHORT
    gold        2.550 m         2.520 m  0.030 m spare

    2 of 2 orders would have run short
    Order  Color  Piece          Cut size  Missing
    Ana    red    M flare  75.2 x 45.7 cm   4 of 8
    Bia    red    M flare  75.2 x 45.7 cm   4 of 4

    Cutting rows in red (136.0 cm usable, one way)
    Rows  Starting at     Each  Pieces in each row  Across x along
     1-4      0.000 m  45.7 cm  1 x M flare         75.2 x 45.7 cm
    --- the old estimate runs out at 1.940 m ---
    5-12      1.828 m  45.7 cm  1 x M flare         75.2 x 45.7 cm

    """
}

test "with enough of every color, no order is short and no rows are shown" {
  OldEstimator.estimate.answer_next(:ok(Map.of_pairs([("red", 5484), ("gold", 2520)])))
  expect run_on(small_job) == 0
  expect Stdout.out == """
    Color  Old estimate  Cutting length     Difference
    red         5.484 m         5.484 m  0.000 m spare
    gold        2.520 m         2.520 m  0.000 m spare

    No order would have run short.

    """
}

test "an order is listed once, with all its colors, and one that's covered isn't" {
  OldEstimator.estimate.answer_next(:ok(Map.of_pairs([("red", 5483), ("gold", 2519)])))
  expect run_on(small_job) == 0
  expect Stdout.out.contains("""
    1 of 2 orders would have run short
    Order  Color  Piece          Cut size  Missing
    Bia    red    M flare  75.2 x 45.7 cm   1 of 4
           gold   M frill  60.8 x 18.0 cm   1 of 1

    """)
}

test "without --all-rows, every color that's short has its rows, and no other" {
  (red, gold) = (each(5483, 5484), each(2519, 2520))
  OldEstimator.estimate.answer_next(:ok(Map.of_pairs([("red", Size(red)), ("gold", Size(gold))])))
  expect run_on(small_job) == 0
  expect Stdout.out.contains("Cutting rows in red") == (red < 5484)
  expect Stdout.out.contains("Cutting rows in gold") == (gold < 2520)
}

test "--all-rows shows the colors that have enough too" {
  expect run_on(small_job, ["--all-rows"]) == 0
  expect Stdout.out.contains("""
    Cutting rows in gold (148.0 cm usable, any way)
    Rows  Starting at     Each  Pieces in each row  Across x along
    1-12      0.000 m  18.0 cm  1 x M frill         148.0 x 18.0 cm
      13      2.160 m  18.0 cm  2 x M frill         60.8 x 18.0 cm
      14      2.340 m  18.0 cm  1 x M frill         60.8 x 18.0 cm

    """)
}
