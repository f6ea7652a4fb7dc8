// Opens the desks in saved/, which earlier releases saved.
import server/scenarios { Peers, write_file }
import ../samples { corrected, limit, part, total }
import ../commands/newsroom { Servers, editor, held_ids, poll, race, with_newsroom }
import ../commands/scenes { corrected_total }

with scenarios
with Peers = Servers {}

// An earlier release saved this after the typo in `total_before_typo`, with only P3 held.
const unreviewed_desk: [u8] = embed "saved/unreviewed_total.bin"

test "a total that an earlier release left on the map is held, though no feed has changed" {
  with_newsroom(() => {
    write_file("night/desk.bin", unreviewed_desk)
    expect held_ids() == [1, 2]
    editor("reject", 1)
    expect held_ids() == [2] and race() == "4700-1300, 100 left, held_report"
    editor("reject", 2)
    expect race() == "700-900, 4500 left"
  })
}

test "a night that an earlier release saved opens with nothing set aside" {
  with_newsroom(() => {
    write_file("night/desk.bin", unreviewed_desk)
    expect poll() == "2 reports are held." and race() == "4700-1300, 100 left, held_report"
  })
}

// An earlier release saved this after rejecting the total at 141, which the state repeated at 153.
const rejected_total_desk: [u8] = embed "saved/rejected_total.bin"

test "a total that was rejected under an earlier release holds the next one" {
  with_newsroom(() => {
    write_file("night/desk.bin", rejected_total_desk)
    expect poll(state: [total("P1 P2 P3", 151, 4701, 1300)]) == "1 report is held."
    expect race() == "1100-1300, 3700 left, held_report"

    expect poll(state: [total("P1 P2 P3", 152, 1100, 1300), total("P1 P2 P3", 160, 1200, 1350)])
      == ""
    expect race() == "1200-1350, 3550 left"
  })
}

// An earlier release saved this after rejecting a limit of 2,000 at 120, and ignoring it at 150.
const rejected_limit_desk: [u8] = embed "saved/rejected_limit.bin"

test "a limit that was rejected under an earlier release is held again if it's later" {
  with_newsroom(() => {
    write_file("night/desk.bin", rejected_limit_desk)
    expect poll(state: [limit(120, 2000)]) == ""
    expect poll(state: [limit(150, 2000)]) == "1 report is held."
    expect race() == "600-300, 100 left, held_report"
  })
}

// An earlier release saved this after P1 900/100 and P2 300/700 at 140, and then `corrected_total`.
const waiting_correction_desk: [u8] = embed "saved/waiting_correction.bin"

test "a total's correction that an earlier release left waiting gives a caution" {
  with_newsroom(() => {
    write_file("night/desk.bin", waiting_correction_desk)
    expect poll() == "" and race() == "1200-800, 600 left, outdated_figures"
  })
}

// The same night went on. The editor overruled `corrected_total`, and P3's correction at 125. Then
// M1 50/0 came at 145, and a stale copy of it that was corrected at 144.
const stale_corrections_desk: [u8] = embed "saved/stale_corrections.bin"

test "stale corrections stand or stay overruled as an earlier release saved them" {
  with_newsroom(() => {
    write_file("night/desk.bin", stale_corrections_desk)
    expect poll(county: [corrected_total(), corrected(part("P3", 125, 1, 1), 125)]) == ""
    expect race() == "1255-805, 540 left, outdated_figures"
    expect poll(county: [corrected(part("M1", 146, 50, 0), 144)]) == ""
    expect race() == "1255-805, 540 left"
  })
}
