// The JSON that the scripts send. Each of these can be given more fields before it's finished.
import json { Writer }
import time

pub const over_half = `{"more_than":"1/2"}`

pub fn moment(text: Str) -> Moment { time.parse(text) else panic("it's a time") }

// They're in office for every meeting that a script holds.
pub fn member(id: Str, name: Str) -> Writer {
  term = json.object().put("starts", "2017-01-01T00:00:00Z").finish_raw()
  json.object().put("id", id).put("name", name).put("terms", [term])
}

// The rulebook "usual", whose one majority is "simple".
pub fn rulebook(quorum: Str) -> Writer {
  simple = json.object().raw("needs", over_half).put("of", "votes_cast")
  json.object()
    .put("id", "usual")
    .object("quorum", json.object().raw("needs", quorum).put("recused", "not_counted"))
    .object("majorities", json.object().object("simple", simple))
}

pub fn meeting(at: Moment) -> Writer {
  json.object().put("title", "A meeting").put("date", time.date(at)).put("rulebook", "usual")
}

fn entry(kind: Str, at: Moment) -> Writer { json.object().put("type", kind).put("at", at) }

pub fn arrival(at: Moment, members: List<Text>) -> Writer {
  entry("arrival", at).put("members", members)
}

pub fn departure(at: Moment, members: List<Text>) -> Writer {
  entry("departure", at).put("members", members)
}

pub fn motion(at: Moment, id: Str, title: Str = "A motion") -> Writer {
  entry("motion", at).put("motion", id).put("title", title).put("majority", "simple")
}

// It still needs a `motion` or `motions`.
pub fn vote(at: Moment, yes: List<Text>) -> Writer { entry("vote", at).put("yes", yes) }
