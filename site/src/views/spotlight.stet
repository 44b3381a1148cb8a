// A message that has the stage to itself, with one thing to do next.
import icons { Icon }
import ../navigation
import ../state

pub view Spotlight(heading: Str, detail: Str, button: Str, on.click) {
  <section>
    <Icon name={icons.mic_vocal}/>
    <hgroup>
      <h2>{heading}</h2>
      <p>{detail}</p>
    </hgroup>
    <button class="primary" on.click={on.click()}>{button}</button>
  </section>
}

pub view EmptyStage() {
  live has_poets = not state.team.poets.is_empty()

  <Spotlight
    heading="The stage is empty."
    detail="Once this page knows your poets and their poems, it can say what could go on next."
    button={if @has_poets { "Add their poems" } else { "Add your poets" }}
    on.click={navigation.go_to(if @has_poets { :poems } else { :team })}
  />
}
