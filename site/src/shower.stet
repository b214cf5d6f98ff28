// Plays the shower and the bloom, once the last seed is buried.
import ./paint/week { storm_starts }
import ./rules/bloom { bloom, day_count }
import ./session

const last_day = F64(day_count)
const seconds_a_day = 1.9

pub live is_on = session.current.has_rained()
pub live rain = session.current.garden.rain()
pub live sips = bloom(session.current.garden)

// This is counted in days. A finished game opens on its last, so that a reload brings no more rain.
pub var time = if session.current.has_rained() { last_day } else { storm_starts }
pub var is_playing = not session.current.has_rained()

// Whether the last day has been reached. It stays so while earlier days are looked at.
pub var is_settled = session.current.has_rained()

pub live day = @time.ceil().to_int_clamped(0, day_count)
pub live sips_so_far = @sips.filter(sip => sip.day <= @day)

// However the bloom came to a stop on its last day, it has ended.
tested claim if @day == day_count and not @is_playing { @time == last_day and @is_settled }

task get_ready_for_next_game {
  run while not @is_on

  @time = storm_starts
  @is_playing = true
  @is_settled = false
}

task pass_time {
  run while @is_on and @is_playing

  if Window.matches_media("(prefers-reduced-motion: reduce)") {
    await step_through_days()
  } else {
    await animate_days()
  }

  show_day(day_count)
}

fn animate_days() {
  var last_frame = await Window.next_frame()
  while @time < last_day {
    now = await Window.next_frame()

    // A hidden tab gets no frames, and shouldn't miss the show.
    @time = min(@time + min(now - last_frame, 500.0) / 1000.0 / seconds_a_day, last_day)
    last_frame = now
  }
}

fn step_through_days() {
  for next in @day..day_count {
    @time = F64(next)
    await sleep(2s)
  }
}

pub fn show_day(chosen: Int) {
  @time = F64(chosen)
  @is_playing = false
  if chosen == day_count { @is_settled = true }
}

// A pause on the last day ends the bloom. From the end, this starts again at day 1. The rain itself
// is never shown twice.
pub fn play_or_pause() {
  if @is_playing and @day == day_count { return show_day(day_count) }
  if @time == last_day { @time = 0.0 }
  @is_playing = not @is_playing
}
