// Makes whole plans for tests, without the command around them.
import ./golang { Kind }
import ./planner { Offer, Patch }
import ./plans { StageSize }
import ./requests { Request }
import ./samples { load, source_of }

pub fn offer_for(
  sample: Str,
  request: Request,
  size: StageSize = 10,
  kind: Kind = Kind {},
) -> Offer {
  planner.offer(load(sample), source_of(sample), kind, request, size)
}

// A sample whose one file begins with `code`, on line 3, and calls the context type C. Its odd
// spacing keeps it from being formatted.
pub fn one_file(code: Str) -> Text {
  "-- a.go\npackage m\nimport  \"context\"\n{code}\ntype C = context.Context"
}

// A plan of one stage for such a file, which is given a target that fits a plain hook.
pub fn hook_offer(code: Str, entries: List<Text> = [], targets: List<Text> = ["m.slow"]) -> Offer {
  offer_for(one_file("{code}\nfunc slow() \{}"), Request { targets, entries }, 100)
}

pub const with_entry_context = Request {
  targets: ["m.slow*"],
  entries: ["*.Entry*"],
  entries_pass_variables: true,
}

// The last version of a line that any of the patches writes.
pub fn final_line(patches: [Patch], start: Str) -> Text? {
  added = patches.flat_map(patch => patch.bytes.utf8_lossy().lines().map(line => "{line}"))
  "{(try added.last_where(line => line.starts_with("+{start}")))[1..]}"
}
