// The trek that's being edited.
import ../rules/film { Film }
import ../rules/sample

pub var trek = sample.everest("sample")
pub live film = Film.of(@trek)
