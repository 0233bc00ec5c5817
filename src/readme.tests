// The example in README.md, step by step.
import test_tabs { css, open_tab }
import server/scenarios { becomes_true }
import ./account { join_by_form, sign_in_by_form }
import ./main { play }

test "the README's example ends in an accepted bill of $5.50" with scenarios, test_tabs {
  play(() => {
    keeper = open_tab("/")
    sign_in_by_form(keeper, "keeper", "a-password")
    for target in ["Incubators", "Add an incubator"] { keeper.click(target) }
    keeper.type("Name", "Shed")
    keeper.type("Eggs it holds", "24")
    keeper.click("Add")

    ann = open_tab("/", browser: "private")
    join_by_form(ann, "Ann")
    ann.click("Ask for a place")
    ann.type("Breed or name", "Marans")
    ann.type("How many eggs", "4")
    ann.click("Send the request")

    for target in ["Home", "Set Marans", "Set the eggs"] { keeper.click(target) }
    for target in ["Candle", "Egg 1, developing", "Save the candling"] { keeper.click(target) }
    for target in ["Incubators", "Record a failure of Shed", "Record the failure"] {
      keeper.click(target)
    }

    for target in ["Clutches", "Marans", "Record hatch"] { keeper.click(target) }
    for target in ["Lost", "Egg 2, developing", "Hatched", "Mark all the rest", "Save the hatch"] {
      keeper.click(target)
    }

    expect becomes_true(3s, () => ann.is_visible("Bill ready"))
    ann.click("Marans")
    expect ann.texts(css(".bill dt"))
      == ["4 eggs × $0.50", "2 chicks × $2.00", "1 egg lost after a failure", "Total"]
    expect ann.texts(css(".bill dd")) == ["$2.00", "$4.00", "−$0.50", "$5.50"]
    for target in ["Accept the bill", "Accept"] { ann.click(target) }
    expect ann.is_visible("Accepted on Mar 1, 2027, so it can't change.")
  })
}
