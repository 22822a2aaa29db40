// The folder that holds one deck: its settings, cards, schedule, sheets and outbox.

import codec
import error
import file_changes
import io
import json { Json }
import smtp
import ./decks { Deck }
import ./outgoing { Addresses }
import ./schedules { Schedule }
import ./sheets { History, Limits }
import ./tags { Tag }

const deck_id_bytes = 8

pub type Address = Text where smtp.Address.parse(it) is not none, "must be an email address"

// `sheets` is none while sheets are off.
data Settings { deck_id: Text, to: Address, from: Address, sheets: Limits? = none }
Settings is Json { is_saved = true }

pub data Contents {
  addresses: Addresses,
  sheet_limits: Limits?,
  deck: Deck,
  schedule: Schedule,
  history: History,
}

// Keeps any cards that are there. The settings come last, since they mark the work as finished.
pub fn create(folder: Path, to: Address, from: Address) {
  claim before io.save_new(_, _) { lock(folder) returned _ }

  io.make_folders(folder)
  _lock = lock(folder)
  if io.exists("{folder}/settings.json") { fail error.other("{folder} already has a deck") }
  if not io.exists("{folder}/cards.csv") { io.save_new("{folder}/cards.csv", decks.empty_file) }

  settings = Settings { deck_id: codec.hex(Random.bytes(deck_id_bytes)), to, from }
  io.save_new("{folder}/settings.json", to_json(settings))
}

pub fn set_sheet_limits(folder: Path, limits: Limits?) {
  claim before load_settings(_) { lock(folder) returned _ }

  _lock = lock(folder)
  settings = Settings { ..load_settings(folder), sheets: limits }
  io.save("{folder}/settings.json", to_json(settings))
}

// Hold this from `load` until the last save, so that two runs take turns.
pub fn lock(folder: Path) -> io.Lock { io.lock("{folder}/") }

pub fn load(folder: Path) -> Contents {
  settings = load_settings(folder)
  Contents {
    addresses: Addresses { sender: to_smtp(settings.from), learner: to_smtp(settings.to) },
    sheet_limits: settings.sheets,
    deck: load_deck("{folder}/cards.csv", settings.deck_id),
    schedule: load_json<Schedule>("{folder}/schedule.json") else Schedule.new(),
    history: load_json<History>("{folder}/sheets.json") else History.new(),
  }
}

fn to_smtp(address: Address) -> smtp.Address {
  smtp.Address.parse(address) else panic("an Address has been parsed before")
}

fn load_settings(folder: Path) -> Settings {
  load_json<Settings>("{folder}/settings.json")
    else fail error.other("{folder} has no deck, so start one with `vocab init`")
}

fn load_deck(path: Path, deck_id: Str) -> Deck {
  text = io.read_text(path)
  decks.parse(deck_id, text) catch e { fail error.other("{path}: {e}") }
}

// Returns none if there's no such file.
fn load_json<T: Json + Owned>(path: Path) -> T? {
  saved = io.read(path) catch io.Error { reason: :missing, .. } { return none }
  json.decode_saved<T>(saved) catch e { fail error.other("{path}: {e}") }
}

fn to_json<T: Json>(value: T) -> Text { json.pretty(json.encode(value)) + "\n" }

pub fn save_history(folder: Path, history: History) {
  io.save("{folder}/sheets.json", to_json(history))
}

pub fn save_schedule(folder: Path, schedule: Schedule) {
  io.save("{folder}/schedule.json", to_json(schedule))
}

pub fn save_to_outbox(folder: Path, messages: [(Tag, Text)]) {
  outbox = io.Folder.open_or_create("{folder}/outbox")
  file_changes.save_many(batch => {
    for (tag, message) in messages {
      batch.stage(outbox, "{tag}.eml", file_changes.SaveOptions {}, add => add(message))
    }
  })
}
