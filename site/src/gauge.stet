// The two tempos, how near they have come, and the round's clock.
import icons { Icon }
import ./rules/school { School }
import ./rules/ticks { in_seconds }
import ./show

pub view Gauge() {
  live percent = show.playback.parade.rhythm.percent_agreed()
  live clock = show.playback.parade.clock()

  <section class="gauge" aria-label="Tempos">
    <p class="clock" role="timer" aria-label="This round's time">
      <Icon name={icons.timer}/>{in_seconds(@clock)}
    </p>
    for school in School.all {
      <p class="tempo tempo-{school.name}">
        <b>"{show.playback.parade.rhythm.beats_a_minute(school)}"</b>
        <small>"bpm"</small>
        <span lang="pt">{school.full_name}</span>
      </p>
    }
    <div class="accord" aria-hidden="true">
      for school in School.all {
        <i class="accord-{school.name}" style.width="{F64(@percent) / 2.0}%"></i>
      }
    </div>
    <p class="agreed">"{@percent}% in step"</p>
  </section>
}
