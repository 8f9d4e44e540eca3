// A round that's open. game_screen.stet shows it, and writes.stet makes its writes.
import extra/tui { Run }
import ./advisor { Advisor }
import ./composer { Composer }
import ./lesson_screen { Panel }
import ./replay_screen { Replay }
import ./styles
import ./type_ahead { KeyDropper }

pub data Game {
  composer: Composer,
  advisor: Advisor = Advisor.new(),
  replay: Replay? = none,
  is_asking_to_save: Bool = false,
  panel: Panel? = none,
  // What came of the last key, such as why a save failed. It's shown until the next one.
  report: Run? = none,
  key_dropper: KeyDropper = KeyDropper.new(),
}

pub fn Game.confirm(edit self, take text: Text) { @report = Run { text, style: styles.good } }

pub fn Game.warn(edit self, take text: Text) { @report = Run { text, style: styles.bad } }
