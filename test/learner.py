#!/usr/bin/env python3
"""Plays a learner for 120 days against the built program.

Python's own libraries read the flashcards and write the mailbox, and the schedule is compared with
a plain SM-2 in exact fractions. Every reply quotes a different grade from its own. A flashcard may
be left for a later day, and then answered along with its other copies. Some replies come
only as HTML.
"""
import email
import email.message
import email.policy
import html
import mailbox
import math
import os
import random
import subprocess
from datetime import date, datetime, time, timedelta, timezone
from fractions import Fraction
from pathlib import Path

WORDS = ["perro", "niño", "犬", "собака", "كلب", "3", "¿qué tal?", "muy " * 40 + "largo"]
QUOTATIONS = [
    "> {old}\n>\n> {card}",
    "On Thu, Jan 7, 2027 at 8:00 AM Ann <\nann@example.org> wrote:\n\n{old}\n{card}",
    "{old}. jan. 2027 kl. 08:00 skrev Ann <ann@example.org>:\n{old}\n{card}",
    "-----Original Message-----\nFrom: Ann\n\n{old}\n{card}",
]
GRADES = [0, 1, 2, 3, 3, 4, 4, 4, 5, 5, 5]
SIGNATURES = ["", "\n\nGet Outlook for iOS", "\n  \nAnn Lee\n12 High St", "\n> Question\nAnn Lee"]
rng = random.Random(1)


def vocab(*args, code=0):
    done = subprocess.run(
        [os.environ["PROGRAM"], *args],
        capture_output=True,
        encoding="utf-8",
        env={**os.environ, "TZ": "UTC"},
    )
    assert done.returncode == code, done
    return done


class Model:
    def __init__(self):
        self.repetitions, self.interval, self.ease, self.due = 0, 0, Fraction("2.5"), date.min
        self.note, self.times_ease_was_spared = "", 0
        self.lowered_on = set()

    def review(self, grade, note, asked, day):
        was_due = self.due <= asked
        if grade >= 3 and not was_due:
            return
        keeps_ease = grade < 3 and (self.repetitions == 0 and not was_due or day in self.lowered_on)
        if grade < 3:
            self.repetitions, self.interval = 0, 1
        else:
            grown = math.floor(self.interval * self.ease + Fraction(1, 2))
            self.interval = {0: 1, 1: 6}.get(self.repetitions, grown)
            self.repetitions += 1
        change = Fraction("0.1") - (5 - grade) * (Fraction("0.08") + (5 - grade) * Fraction("0.02"))
        if keeps_ease:
            self.times_ease_was_spared += self.ease > Fraction("1.3")
        else:
            if grade < 3 and self.ease > Fraction("1.3"):
                self.lowered_on.add(day)
            self.ease = max(self.ease + change, Fraction("1.3"))
        self.due = day + timedelta(self.interval)
        self.note = note or self.note


def take_flashcards():
    flashcards = {}
    for path in sorted(Path("deck/outbox").iterdir()):
        message = email.message_from_bytes(path.read_bytes(), policy=email.policy.default)
        assert not message.defects and message["To"] == "ann@example.org"
        flashcards[message["Subject"].rsplit(" [", 1)[0]] = message
        path.unlink()
    return flashcards


def as_html(text):
    layout = rng.choice(["<div>{}</div>\n", "<span>{}</span><br>\n", "<pre>{}</pre>"])
    page = "<title>1</title><style>\n2\n</style><!-- 3 -->"
    for line in text.splitlines():
        shown = layout.format(html.escape(line.removeprefix(">")).strip() or "&nbsp;")
        page += f"<blockquote>{shown}</blockquote>" if line.startswith(">") else shown
    return page


def reply_to(flashcard, text, old_grade, day):
    reply = email.message.EmailMessage()
    reply["Message-ID"] = f"<{rng.getrandbits(64)}@example.org>"
    reply["Date"] = datetime.combine(day, time(12), timezone.utc)
    reply["Subject"] = "Re: " + flashcard["Subject"]
    if rng.random() < 0.7:
        reply["In-Reply-To"] = flashcard["Message-ID"]
    quotation = rng.choice(QUOTATIONS).format(old=old_grade, card=flashcard["Subject"])
    body = f"{text}\n\n{quotation}\n"
    is_html = rng.random() < 0.3
    reply.set_content(
        as_html(body) if is_html else body,
        subtype="html" if is_html else "plain",
        charset=rng.choice(["utf-8", "gb18030"]),
        cte=rng.choice(["quoted-printable", "base64"]),
    )
    has_second_part = rng.random() < 0.5
    if has_second_part and is_html:
        reply.add_related(b"GIF89a", "image", "gif", cid="<logo>")
    elif has_second_part:
        reply.add_alternative(f"<blockquote>{old_grade}</blockquote>", subtype="html")
    return reply


def check_list(models):
    for word, row in zip(WORDS, vocab("list", "deck").stdout.splitlines()[1:], strict=True):
        model = models[word]
        numbers = f"{model.interval} {model.repetitions} {float(model.ease):.2f}"
        expected = "new" if model.due == date.min else f"{model.due} {numbers} {model.note}"
        assert row.removeprefix(word).split() == expected.split(), (row, expected)


vocab("init", "deck", "--to", "ann@example.org")
with open("deck/cards.csv", "a", encoding="utf-8") as cards:
    cards.writelines(f"{word},its meaning\n" for word in WORDS)

models = {word: Model() for word in WORDS}
unanswered = {word: [] for word in WORDS}
saved = mailbox.mbox("replies.mbox")
blank_replies = 0
for day in (date(2027, 1, 7) + timedelta(n) for n in range(120)):
    done = vocab("run", "deck", "replies.mbox", "--today", str(day), code=min(blank_replies, 1))
    assert done.stderr.count("no new text") == blank_replies == len(done.stderr.splitlines())
    check_list(models)

    flashcards = take_flashcards()
    assert set(flashcards) == {word for word in WORDS if models[word].due <= day}, day
    for word, flashcard in flashcards.items():
        assert flashcard.get_content().partition("Your note: ")[2].strip() == models[word].note
        saved.add(flashcard)
        unanswered[word].append((day, flashcard))
        if rng.random() < 0.4:
            continue
        usual_grade = rng.choice(GRADES)
        for asked, copy in unanswered[word]:
            grade = usual_grade if rng.random() < 0.7 else rng.choice(GRADES)
            text, note = rng.choice([
                ("", ""),
                (f"{grade}", ""),
                (f"{grade}", ""),
                (f"{grade} - casi\nFrom memory {day.day}", f"casi From memory {day.day}"),
            ])
            if text:
                text += rng.choice(SIGNATURES)
                models[word].review(grade, note, asked, day)
            saved.add(reply_to(copy, text, (grade + 3) % 6, day))
            blank_replies += text == ""
        unanswered[word].clear()
    saved.flush()

vocab("run", "deck", "replies.mbox", "--today", str(day), code=1)
check_list(models)
assert any(model.times_ease_was_spared for model in models.values()), "no lapse was repeated"
