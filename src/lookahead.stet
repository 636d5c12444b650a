// Protects damage that's already there when a run skips its first check. If a batch is cut short,
// its undo writes missing files again, cuts off growth and removes new names, whether or not the
// batch got that far. So a batch is only begun if there's nothing like that in its reach yet.
import io
import ./differences { Difference }
import ./inventory { Id }
import ./model { Model }
import ./operands
import ./page_cache { PageCache }
import ./planner
import ./recovery { Batch }

// It plans in a model of its own, which is kept so that each batch needn't copy a large one.
pub type Lookahead { ahead: Model }

pub fn Lookahead.new(take model: Model) -> Lookahead { Lookahead { ahead: model } }

pub type Clearance = up_to(Id) | blocked(List<Difference>)

// How far the next batch may go, at most to `last`. Operations that come before any damage go
// ahead.
pub fn Lookahead.clear(edit self, top: io.Folder, model: Model, last: Id) -> Clearance {
  require last > model.operations
  claim never uses files except [files.read, PageCache.evict]
  claim if result is :blocked(found) { not found.is_empty() }
  claim if result is :up_to(end) {
    model.operations < end <= last
      and (last Batch.plan_by_advancing(_, _, end) returned _)
      and (last Batch.check_unbegun returned [])
  }

  var end = last
  loop {
    if @ahead.operations != model.operations { @ahead = copy model }
    found = Batch.plan_by_advancing(model, edit @ahead, end).check_unbegun(top, model.inventory)
    if found.is_empty() { return :up_to(end) }

    // A read error might not happen again, and would then go unreported.
    if found.any(is_read_error) { return :blocked(found) }
    if end == model.operations + 1 { return :blocked(prefer_own_report(top, model, found)) }
    end = model.operations + (end - model.operations) / 2
  }
}

// A link in place of a folder keeps the names below it from being looked up, but is no read error.
fn is_read_error(difference: Difference) -> Bool {
  difference.problem is :unreadable(reason) and reason is not :link
}

// The next operation's own check also covers bytes and link counts.
fn prefer_own_report(
  top: io.Folder,
  model: Model,
  take found: List<Difference>,
) -> List<Difference> {
  operation = planner.next_operation(model)
  own = operands.check_operands(top, model.inventory, operation, model.operations)
  differences.after_second_look(found, own)
}
