// The page's state, and everything that changes it.
import ./robe
import ./weaves

pub var panel: Size = 0
pub var loom = robe.loom_for(0)

pub live strip_weaves = weaves.for_panel(@panel)
