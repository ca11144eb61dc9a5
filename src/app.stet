// What the user is looking at. This module knows nothing about the terminal.
import ./timeline { Timeline }

// The state is copied for each key, so the timeline is shared between the copies.
pub type App { pub readonly timeline: Frozen<Timeline> }

pub fn App.new(take timeline: Timeline) -> App { App { timeline: Frozen.of(timeline) } }
