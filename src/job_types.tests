import test_tabs { css }
import server/scenarios
import ../share/samples { five_juniors }
import ./helpers {
  add_job, call_off_round, close_round, enter_all, member, organizer, peers, reword_job,
  start_round, stop_for,
}
import ./main { play }
import ./results

test "an organizer adds, rewords, retires and restores a job type" with scenarios, test_tabs {
  play(() => {
    tab = organizer().open_tab("/organize/jobs")
    expect tab.has_text(css(".empty"), "No job types yet")
    for title in ["Translater", "Editor"] {
      tab.type("Title", title)
      tab.click("Add job type")
    }

    tab.click("Edit Translater")
    tab.type("New title", "Translator")
    tab.click("Save")
    expect tab.texts(css("li strong")) == ["Editor", "Translator"]

    tab.click("Retire Editor")
    expect tab.is_visible("Retired")
    tab.click("Restore Editor")
    expect not tab.is_visible("Retired")
  })
}

test "two job types can't share a title, however it's typed" with scenarios {
  play(() => {
    (admin, _, id) = (organizer(), add_job("Editor"), add_job("Translator"))
    (taken, refusal) = (Wording { title: " EDITOR" }, "There's already a job type with that title.")
    expect admin.send(Server.job_types.add(taken)) fails e and e.message == refusal

    change = Edit.of(Wording { title: "Translator" }, taken)
    expect admin.send(Server.job_types.reword(id, change)) fails e and e.message == refusal
  })
}

test "nothing that a reader can't see makes a title new, or makes a title" with scenarios {
  play(() => {
    (admin, other) = (organizer(), Wording { title: "SeniorEditor" })
    (_, other_id) = (add_job("Senior Editor"), add_job(other.title))
    for unseen in ["", "\u{ad}", "\u{200b}", "\u{200e}", "\u{2060}"] {
      for gap in [" ", "  ", "\t", "\n", "\u{a0}", " {unseen} "] {
        wording = Wording { title: "{unseen} Sen{unseen}ior{gap}Editor" }
        replies = [
          admin.post_call(Server.job_types.add(wording)),
          admin.post_call(Server.job_types.reword(other_id, Edit.of(other, wording))),
        ]
        expect replies.all(reply => reply.contains("already a job type with that title"))
      }

      expect add_job("\u{200b} {unseen}") fails e and e.message == "Enter a title."
    }
  })
}

test "a title has up to 60 characters, and a note up to 200" with scenarios, test_tabs {
  play(() => {
    tab = organizer().open_tab("/organize/jobs")
    tab.type("Title", "é".repeat(61))
    tab.type("Who it's for (optional)", "é".repeat(201))
    tab.click("Add job type")
    expect tab.texts(css(".field-error"))
      == ["Enter a title of up to 60 characters.", "Keep this to 200 characters."]

    longest = Wording { title: "é".repeat(60), note: "é".repeat(200) }
    tab.type("Title", longest.title)
    tab.type("Who it's for (optional)", longest.note)
    tab.click("Add job type")
    expect organizer().send(Server.job_types.list()).map(job => copy job.wording) == [longest]
  })
}

test "a member can't change the job types" with scenarios {
  play(() => {
    (ann, id, chief) = (member("ann"), add_job("Editor"), Wording { title: "Chief" })
    change = Edit.of(Wording { title: "Editor" }, chief)
    expect ann.send(Server.job_types.add(chief)) fails e and e.kind is :forbidden
    expect ann.send(Server.job_types.reword(id, change)) fails e and e.kind is :forbidden
    expect ann.send(Server.job_types.set_retired(id, true)) fails e and e.kind is :forbidden
  })
}

const titles_are_fixed =
  "Titles are fixed while a round is open. You can retire this job type and add another."

test "editors can't be made translators until their round is over" with scenarios, test_tabs {
  count = each(0, 5)
  play(() => {
    editor = add_job("Editor")
    start_round(2027)
    enter_all(peers(count), 2027, editor, five_juniors[..count])
    tab = organizer().open_tab("/organize/jobs")
    tab.click("Edit Editor")
    tab.type("New title", "Translator")
    tab.click("Save")
    expect tab.is_visible(titles_are_fixed)

    call_off_round(2027)
    tab.click("Save")
    expect tab.texts(css("li strong")) == ["Translator"]
  })
}

test "a title can't change at all while a round is open or waits, even if it's new or retired"
    with scenarios {
  (is_new, is_retired, waits) = (each(false, true), each(false, true), each(false, true))
  play(() => {
    if is_new { start_round(2027) }
    (admin, id) = (organizer(), add_job("Engineer IV"))
    if not is_new { start_round(2027) }
    admin.send(Server.job_types.set_retired(id, is_retired))
    if waits { stop_for(2h) }
    for title in [
      "Translator",
      "Engineer VI",
      "Engineer IVs",
      "Engi neer IV",
      "Engineer  IV",
      "engineer IV",
      "Engineer \u{202e}IV\u{202c}",
    ] {
      expect reword_job(id, "Engineer IV", title) fails e and e.message == titles_are_fixed
    }

    noted = Wording { title: "Engineer IV", note: "Leads a team" }
    reword_job(id, noted.title, noted.title, note: noted.note)
    close_round(2027)
    _ = admin.send(Server.job_types.reword(id, Edit.of(noted, Wording { title: "engineer IV" })))
    expect admin.send(Server.job_types.list())[0].wording.title == "engineer IV"
    reword_job(id, "engineer IV", "Translator")
    published = admin.send(Server.results.archive()).rounds[0].jobs
    expect published.map(job => copy job.title) == if is_retired { [] } else { ["Engineer IV"] }
  })
}

test "during a round, a job type's note can be changed, and it can be retired and restored"
    with scenarios, test_tabs {
  // The form has to send back even an untidy title just as it was.
  title: JobTitle = each("Copy editor", " Copy  edi\u{ad}tor ", "Copy\neditor")
  play(() => {
    (admin, id) = (organizer(), add_job(title))
    start_round(2027)
    tab = admin.open_tab("/organize/jobs")
    tab.click(css("li button", text: "Edit"))
    tab.type("Who it's for", "Books and journals")
    tab.click("Save")
    expect admin.send(Server.job_types.list())[0].wording
      == Wording { title, note: "Books and journals" }
    for is_retired in [true, false] { admin.send(Server.job_types.set_retired(id, is_retired)) }
  })
}

test "job types are listed during a round, and one that's retired shows only in its entrant's history"
    with scenarios, test_tabs {
  set_time_limit(2m)
  play(() => {
    (admin, lee) = (organizer(), member("lee"))
    start_round(2027)
    tab = lee.open_tab("/")
    expect tab.is_visible("You can enter as soon as an organizer has listed the job types.")

    (editor, indexer) = (add_job("Editor"), add_job("Indexer"))
    enter_all(peers(5), 2027, editor, five_juniors)
    enter_all([lee], 2027, indexer, [(2, 33_300)])
    admin.send(Server.job_types.set_retired(indexer, true))
    close_round(2027)
    reword_job(indexer, "Indexer", "Book indexer")
    tab.visit("/results")
    expect tab.texts(css(".job-card h2, .unpublished a")) == ["Editor"]
    tab.click("My pay")
    expect tab.texts(css("td"))[1..5] == ["Book indexer", "2 years", "$33,300", "Not published"]
  })
}
