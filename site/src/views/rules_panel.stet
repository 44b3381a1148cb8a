// The bout's rules in brief, with a way to change them.
import ../model/rules { Rules }
import ../model/timing { clock }
import ../state
import ./rules_dialog { RulesDialog }

pub view RulesPanel() {
  var is_editing = false

  <section class="rules">
    <header class="section-top">
      <h2 class="eyebrow">"Bout rules"</h2>
      <button class="link" on.click={@is_editing = true}>"Edit rules"</button>
    </header>
    <ul>
      for line in in_brief(state.bout.rules) { <li>{line}</li> }
    </ul>
    if @is_editing { <RulesDialog on.close={@is_editing = false}/> }
  </section>
}

fn in_brief(rules: Rules) -> List<Text> {
  appearances = rules.max_appearances.with_noun("appearance", "appearances")
  [
    "{clock(rules.time_limit)} per poem, with {rules.grace.with_noun("second", "seconds")} of grace",
    "Up to {appearances} per poet",
    if rules.max_solos == 0 {
      "No solos"
    } else {
      "Up to {rules.max_solos.with_noun("solo", "solos")} per poet"
    },
    group_rule(rules),
  ]
}

fn group_rule(rules: Rules) -> Text {
  most = rules.max_groups.with_noun("group piece", "group pieces")
  if rules.max_groups == 0 { return "No group pieces" }
  if rules.min_groups == 0 { return "Up to {most}" }
  if rules.min_groups == rules.max_groups {
    "Exactly {most}"
  } else {
    "{rules.min_groups} to {most}"
  }
}
