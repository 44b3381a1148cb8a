// Times a run in rehearsal. Nothing is recorded until the coach says so.
import icons { Icon }
import ../model/rules { Rules }
import ../model/timing { Elapsed, RunTime, Seconds, clock }

pub type Watch = idle | running(since: Moment) | stopped(tenths: Int)

// This goes by the wall clock, which keeps running while a phone's screen is off.
fn tenths_since(start: Moment) -> Int { max(0, (Clock.now() - start).ms() / 100) }

// Limits are whole seconds, so rounding up is the one way that keeps 3:10.1 over a limit of 3:10.
fn whole_seconds(tenths: Int) -> Int { tenths.ceil_div(10) }

pub view Stopwatch(edit watch: Watch, rules: Rules, on.record: RunTime) {
  <div class="stopwatch">
    match @watch {
      :idle => {
        <Face tenths={0} rules={rules}/>
        <button class="primary" on.click={@watch = :running(Clock.now())}>
          <Icon name={icons.play}/>"Start"
        </button>
      }
      :running(since) => {
        <RunningFace since={since} rules={rules}/>
        <button class="primary" autofocus on.click={@watch = :stopped(tenths_since(since))}>
          <Icon name={icons.square}/>"Stop"
        </button>
      }
      :stopped(tenths) => {
        <Face tenths={tenths} rules={rules}/>
        <button on.click={@watch = :idle}>"Discard"</button>
        if Seconds.of(whole_seconds(tenths)) is some(run) {
          <button
            class="primary"
            autofocus
            on.click={
              on.record(Elapsed(run))
              @watch = :idle
            }
          >
            "Record {clock(run)}"
          </button>
        }
      }
    }
  </div>
}

view RunningFace(since: Moment, rules: Rules) {
  var tenths = 0

  task tick {
    loop {
      if Window.is_visible() {
        await sleep(100ms)
      } else {
        await Window.wait_for(["visibilitychange"])
      }

      @tenths = tenths_since(since)
    }
  }

  <Face tenths={@tenths} rules={rules}/>
}

view Face(tenths: Int, rules: Rules) {
  <p role="timer" class="pace-{rules.pace(Elapsed(whole_seconds(tenths))).name}">
    {clock(tenths / 10)}<small>".{tenths % 10}"</small>
  </p>
}
