// Journals that scenes start from. They're dated 2099, so a scene's commands run just after their
// last record, and warn that the journal is ahead of the date.

// Shinagawa has P1 to P4 in cold storage, with 30, 20, 18 and 5 minutes left.
pub const four_at_the_depot: [u8] = embed "../golden/four_at_the_depot.journal"

// Shinagawa has offered P1, P2 and P3 to van-1, which has accepted P1.
pub const partly_accepted: [u8] = embed "../golden/partly_accepted.journal"

// Van-1 has accepted P1, P2, P4 and P5 from shinagawa, and delivered P4. P3's offer was canceled.
pub const handed_over: [u8] = embed "../golden/handed_over.journal"

// The lab keeps P2, which is beyond its allowance, and is offering P1. Shinagawa keeps P3.
pub const at_inspection: [u8] = embed "../golden/at_inspection.journal"

// P1 and P3 were cold when they were declined as missing, and P2 was warm. Ota then found P3 cold,
// and shinagawa has since moved all three out of cold storage.
pub const missing_then_moved: [u8] = embed "../golden/missing_then_moved.journal"

// At 06:20, P1 has been cold since 06:00, and P2 since 06:05.
pub const chilled_again: [u8] = embed "../golden/chilled_again.journal"

// At 06:20, P1 and P2 have been cold since their intake at 06:00, with 20 and 18 minutes.
pub const short_allowances: [u8] = embed "../golden/short_allowances.journal"

// At 06:20, van-1 has kept P2 since its intake at 06:00, and P1 since accepting it at 06:15.
pub const just_accepted: [u8] = embed "../golden/just_accepted.journal"

// At 06:20, van-1 has declined P1 as damaged, and P2 is still on offer.
pub const held_on_offer: [u8] = embed "../golden/held_on_offer.journal"

// P1 was cold and P2 warm when an earlier version recorded that both were found, with no storage.
// That was 15 minutes before the last record.
pub const old_findings: [u8] = embed "../golden/old_findings.journal"

// An earlier version recorded that van-1 declined P2 as damaged. It's on offer again, with P1.
pub const old_decline: [u8] = embed "../golden/old_decline.journal"

// P1 went missing cold and was moved out. An earlier version recorded that shinagawa found it warm.
pub const moved_then_found: [u8] = embed "../golden/moved_then_found.journal"

// This has every spelling of a decline and a finding. P4 and P5 were declined as damaged, before
// and since there were holds. P1, P2 and P3 were cold when ota found them: with no storage given,
// warm before there were holds, and warm since. P6 and P7 went missing cold, were moved, and were
// found warm, since and before that was a cause for a hold.
pub const every_era: [u8] = embed "../golden/every_era.journal"
