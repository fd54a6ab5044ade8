// What the teacher would call out.
import /site/src/rules/attendance { Attendance, Entry }
import ./words { instruction, roll_call, who_sits_out }

// Everyone is named, since the circle doesn't show who's new or who has gone.
fn who_does(entries: [Entry], verb: Str) -> Text {
  dancers = entries.map(entry => entry.dancer)
  match dancers {
    [] => ""
    [dancer] => "{dancer.tag()} {verb}s. "
    else => "{roll_call(dancers, at_most: dancers.size)} {verb}. "
  }
}

// It's none unless a new circle begins in this round.
fn news_of(attendance: Attendance, round: Size) -> Text? {
  if not attendance.is_new_circle(round) { return none }
  entries = attendance.entries_in(round)
  joining = who_does(entries.filter(entry => entry.movement != :leaves), "join")
  leaving = who_does(entries.filter(entry => entry.movement == :leaves), "leave")
  (mover, host) = attendance.lineups[round].top_couple()
  "{joining}{leaving}{mover.tag()} and {host.tag()} start at the top."
}

pub view Call(attendance: Attendance, round: Size, is_finished: Bool, is_changing: Bool) {
  live lineup = attendance.lineups[round]
  live news = news_of(attendance, round)

  <div class="call" class.changing={is_changing} role="status">
    if is_finished {
      <p class="loud">"That's the last dance!"</p>
      <p>"Thank your partner."</p>
    } else {
      <p class="loud">
        if is_changing { "Change partners!" } else { {who_sits_out(@lineup.waiting())} }
      </p>
      if @news is some(news) { <p class="news">"New circle: {news}"</p> }
      if is_changing {
        if @news is none { <p>"{instruction(@lineup.rotation())}."</p> }
      } else if news_of(attendance, round + 1) is some(next) {
        <p>"Next: A new circle. {next}"</p>
      } else if round + 1 < attendance.lineups.size {
        <p>"Next: {instruction(@lineup.rotation())}."</p>
      } else {
        <p>"This is the last round."</p>
      }
    }
  </div>
}
