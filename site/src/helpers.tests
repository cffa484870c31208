import ./sound/speaker { Speaker }

// Tests read what was played from the port's calls.
pub data SilentSpeaker {}

pub SilentSpeaker is Speaker {
  fn clop(self, _tap: Int) {}
}
