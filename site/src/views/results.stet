import widgets/tabs
import ./overview { Overview }
import ./purchase_report { PurchaseReport }
import ./rule_report { RuleReport }
import ./scoreboard { Scoreboard }

table Report | label: Str {
  overview   | "Overview"
  rules      | "Rule by rule"
  purchases  | "Purchases"
}

pub view Results() {
  var report = Report.overview

  <section class="results" aria-label="Results">
    <Scoreboard/>
    <tabs.Tabs
      id="reports"
      aria-label="Reports"
      items={Report.all}
      selected={@report}
      on.select={@report = value}
    >
      view label(item) { {item.label} }
    </tabs.Tabs>
    <tabs.Panel id="reports">
      match @report {
        :overview => <Overview/>
        :rules => <RuleReport/>
        :purchases => <PurchaseReport/>
      }
    </tabs.Panel>
  </section>
}
