// The example in README.md, step by step. If this has to change, so does that.
import test_tabs { css, open_tab, role }
import server/scenarios
import ../helpers/accounts { sign_in_by_form }
import ../helpers/form { teacher_field }
import ../helpers/together { findings }
import ../main { play }

with scenarios, test_tabs

test "the admin writes down two counts of one cycle, links them and lays them together" {
  play(() => {
    tab = open_tab("/")
    sign_in_by_form(tab, "admin", "a-password")

    for button in ["Write down a pattern", "Soleá"] { tab.click(button) }
    tab.type("Name", "Soleá de Triana")
    tab.type(teacher_field, "La Tati")
    tab.click("Add to the book")

    for button in ["Book", "Write down a pattern", "Soleá", "Start one beat earlier"] {
      tab.click(button)
    }

    expect tab.value("Count from") == "12" and tab.is_visible("This cycle is already in the book.")
    tab.type("Name", "Soleá desde el 12")
    tab.type(teacher_field, "Manuela")
    tab.click("Add to the book")

    tab.click(css("nav [href='/matches']"))
    expect tab.is_visible("Starts on beat 12 of “Soleá de Triana”")
    tab.click("Link with “Soleá de Triana”: Soleá desde el 12")
    tab.click("Book")
    expect tab.count(css("article")) == 1 and tab.is_visible("2 variants")
    expect tab.texts(css(".credit")) == ["Admin, taught by La Tati", "Admin, taught by Manuela"]

    tab.click("Together")
    for (picker, name) in [
      ("First pattern", "Soleá de Triana"), ("Second pattern", "Soleá desde el 12"),
    ] {
      tab.type(picker, name)
      tab.click(role(:option))
    }

    expect findings(tab) == ["5", "On 3, 6, 8, 10, 12", "0", "None"]
    tab.click("Half a beat later")
    expect findings(tab) == ["0", "None", "0", "None", "0", "None"]
  })
}
