// Checks the results of README.md's examples.

import coldcutoff { FreeingPlan, Policy, Tenant }
import ./tenants { close_for_recalls, moves, pair, savings }

const start = Moment.epoch()

test "the example moves the backup, and keeps the notes" {
  var tenant = Tenant<Text>.new(Policy { cutoffs: [1h, 6h, 24h], recall_limit: 0, warm_up: 1 })
  tenant.add("backup.tar", 9000, start)
  tenant.add("notes.txt", 40, start)
  tenant.record_access("notes.txt", start + 4h)
  tenant.close_period(start + 7h)
  tenant.close_period(start + 8h)

  plan = tenant.plan(start + 8h)
  expect plan.cutoff == 6h and plan.moves == ["backup.tar"]
  expect plan.alternatives.map(other => other.saved_bytes) == [9040, 9000, 0]
  tenant.record_move("backup.tar")
  expect (tenant.fast_bytes, tenant.slow_bytes) == (40, 9000)
}

test "the example of floors moves the video, and leaves the small items" {
  policy = Policy { cutoffs: [1h, 6h], floors: [0, 100], recall_limit: 0, warm_up: 1 }
  var tenant = Tenant<Text>.new(policy)
  tenant.add("video.mp4", 1000, start - 2h)
  tenant.add("old.log", 50, start - 10h)
  tenant.add("icon.png", 10, start - 2h)
  tenant.close_period(start)
  tenant.record_access("icon.png", start + 30m)

  expect close_for_recalls(edit tenant, 1) == [1, 0, 0, 0]
  expect savings(tenant, 1) == [1050, 50, 1000, 0]
  expect pair(tenant) == (1h, 100) and moves(tenant, 1) == ["video.mp4"]
}

test "the example of freeing space takes the log first, and leaves the draft" {
  var tenant = Tenant<Text>.new(Policy { cutoffs: [1h, 6h], recall_limit: 0, warm_up: 1 })
  tenant.add("video.mp4", 500, start - 8h)
  tenant.add("old.log", 300, start - 10h)
  tenant.close_period(start)
  tenant.close_period(start + 1h)
  tenant.add("draft.txt", 900, start + 1h)

  expect tenant.plan_to_free(100, start + 1h)
    == FreeingPlan { moves: ["old.log"], freed_bytes: 300, shortfall: 0 }
  expect tenant.plan_to_free(1000, start + 1h)
    == FreeingPlan { moves: ["old.log", "video.mp4"], freed_bytes: 800, shortfall: 200 }
}
