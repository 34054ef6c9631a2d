// The rug on the loom, which is saved in the browser, and all that follows from it. The views
// change it only through the functions here.
import storage
import ./rules/gauge { Millimeters }
import ./rules/outlook
import ./rules/plan { Plan }
import ./rules/sample

// Weeks of weaving mustn't be lost to a crash, which is what this area guards against.
live store = storage.slot("rug", sample.half_woven(), area: :unsent)

pub live rug = @store.value
pub live plan = Plan(@rug)
pub live lengths = outlook.lengths(@rug, @plan)
pub live findings = outlook.findings(@rug, @plan)

pub fn measure(length: Millimeters) { @store.change(it => it.measure(length)) }
