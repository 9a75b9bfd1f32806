// Voice and consent votes, and the ballots that they presume.
import server/scenarios { anonymous }
import ../entries { Entry }
import ../samples { at, poll }
import ./readings { results }
import ./records { record_motions_awaiting_votes }
import ./requests { add_entries, jan, jan_entries, put_entry, with_server }

with scenarios

const no_agreement = `{"contested_votes":0,"matching_pairs":0,"pairs":[]}`

test "a voice vote presumes that those who aren't listed took the declared side" {
  with_server(() => {
    clerk = record_motions_awaiting_votes()
    add_entries(clerk, jan, [
      poll(at(19, 30), "park", no: "cy", method: :voice, declared: :carried),
    ])
    expect results(anonymous()) == ["park carried 4,1,0,0,2 presumed:4 flags:[] decisive:[]"]

    park = anonymous().get("/meetings/jan/votes/park")
    expect park.text_at("method") == "voice" and park.int_at("presumed") == 4
    expect List.filled_by(7, place => park.json_at("roll.{place}.is_presumed")).join(" ")
      == "true true false true true false false"
    expect anonymous().get("/agreement").body == no_agreement

    entries = anonymous().get(jan_entries)
    expect entries.text_at("entries.6.entry.method") == "voice"
    expect entries.json_at("entries.6.entry.yes") == "[]"
  })
}

fn lost_by_voice(yes: Str, no: Str = "") -> Entry {
  poll(at(19, 30), "park", yes, no, method: :voice, declared: :failed)
}

test "a voice vote has a margin only if nobody is presumed, and the chair can be wrong" {
  with_server(() => {
    clerk = record_motions_awaiting_votes()
    add_entries(clerk, jan, [lost_by_voice(yes: "ann bo")])
    expect results(anonymous()) == ["park failed 2,3,0,0,2 presumed:3 flags:[] decisive:[]"]

    expect put_entry(clerk, jan, 7, lost_by_voice("ann bo", no: "cy di eve")).status() == 204
    expect results(anonymous())
      == ["park failed 2,3,0,0,2 presumed:0 flags:[] decisive:[cy,di,eve]"]
    agreement = anonymous().get("/agreement")
    expect agreement.int_at("contested_votes") == 1 and agreement.int_at("pairs.size") == 10

    expect put_entry(clerk, jan, 7, lost_by_voice(yes: "ann bo cy")).status() == 204
    expect results(anonymous())
      == ["park carried 3,2,0,0,2 presumed:2 flags:[wrongly_declared] decisive:[]"]
  })
}

test "participation includes presumed ballots, and says how many they are" {
  with_server(() => {
    clerk = record_motions_awaiting_votes()
    add_entries(clerk, jan, [
      poll(at(19, 30), "park", no: "cy", method: :voice, declared: :carried),
    ])
    report = anonymous().get("/participation")
    expect report.int_at("members.0.votes.yes") == 1
    expect report.json_at("members.0.presumed") == `{"yes":1,"no":0}`
    expect report.int_at("members.2.votes.no") == 1
    expect report.json_at("members.2.presumed") == `{"yes":0,"no":0}`

    add_entries(clerk, jan, [poll(at(19, 30), "road", method: :voice, declared: :failed)])
    cy = anonymous().get("/participation?member=cy")
    expect cy.int_at("members.0.votes.no") == 2
    expect cy.json_at("members.0.presumed") == `{"yes":0,"no":1}`
  })
}

test "a voice vote is flagged where the rules demand a roll call, and keeps its outcome" {
  with_server(() => {
    clerk = record_motions_awaiting_votes()
    rules = anonymous().get("/rulebooks")
    expect rules.json_at("rulebooks.0.majorities.budget.roll_call_only") == "true"
    expect rules.json_at("rulebooks.0.majorities.simple.roll_call_only") == "false"

    add_entries(clerk, jan, [poll(at(19, 30), "levy", method: :voice, declared: :carried)])
    expect results(anonymous())
      == ["levy carried 5,0,0,0,2 presumed:5 flags:[needs_roll_call] decisive:[]"]

    everyone = "ann bo cy di eve"
    for (vote, expected) in [
      (
        poll(at(19, 30), "levy", abstaining: "eve", method: :voice, declared: :carried),
        "failed 4,0,1,0,2 presumed:4 flags:[wrongly_declared,needs_roll_call] decisive:[]",
      ),
      (
        poll(at(19, 30), "levy", everyone, method: :consent, declared: :carried),
        "carried 5,0,0,0,2 presumed:0 flags:[needs_roll_call] decisive:[ann,bo,cy,di,eve]",
      ),
      (
        poll(at(19, 30), "levy", everyone, declared: :carried),
        "carried 5,0,0,0,2 presumed:0 flags:[] decisive:[ann,bo,cy,di,eve]",
      ),
    ] {
      expect put_entry(clerk, jan, 7, vote).status() == 204
      expect results(anonymous()) == ["levy {expected}"]
    }
  })
}
