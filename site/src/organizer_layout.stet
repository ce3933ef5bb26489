// The heading and the tabs around an organizer's screens.
import router
import widgets/tabs
import ../../src/people
import ./layout { Shell }

table Section | label: Str {
  rounds      | "Rounds"
  jobs        | "Job types"
  people      | "People"
}

pub view OrganizerLayout(children: view()) in Shell {
  // Anyone but an organizer is refused this, and so gets the error page.
  live newcomers = await Server.people.count_newcomers()
  live current = Section.from_name(router.segments().get(1) else "") else Section.rounds

  <h1>"Organize"</h1>
  <tabs.Tabs
    id="organize"
    aria-label="What to organize"
    items={Section.all}
    selected={@current}
    on.select={router.push("/organize/{value.name}")}
  >
    view label(section) {
      {section.label}
      if section is :people and @newcomers > 0 {
        <span class="badge warning">"{@newcomers} waiting"</span>
      }
    }
  </tabs.Tabs>
  <tabs.Panel id="organize" class="stack roomy">children()</tabs.Panel>
}
