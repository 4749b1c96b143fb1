// Tidies a shop's condition for free shipping, and then works out a rule from a table.
import shortrule

fn main() {
  tangled = """
    (member and big_order) or (member and not big_order and not abroad)
      or (coupon and big_order and not member) or (big_order and not coupon and weekend)
      or (big_order and not weekend and not member) or (member and coupon and not abroad)
    """

  formula = shortrule.parse_formula(tangled)
  Console.print("Free shipping: {shortrule.simplify_formula(formula)}")

  // The shop takes no members from abroad, so it doesn't matter what the rule says of them.
  never_happens = shortrule.parse_formula("member and abroad")
  rule = shortrule.simplify_formula(formula, dont_care: never_happens)
  Console.print("With no members abroad: {rule}")
  Console.print("Irrelevant: {rule.irrelevant().join(", ")}")

  alarms = shortrule.parse_table("""
    armed door_open motion | alarm
    0     -         -      | 0
    1     0         0      | 0
    1     0         1      | 1
    1     1         1      | 1
    1     1         0      | -   # The door can't open without motion.
    """)

  Console.print("Alarm: {shortrule.simplify_table(alarms)}")

  patched = shortrule.parse_table("armed motion | alarm\n1 - | 1\n- 0 | 0")
  _ = shortrule.simplify_table(patched) catch e { Console.print("Refused: {e}") }
}
