// The commands that the desk understands.
import unicode
import ./names
import ./words { Rejection }

pub table Verb | operands: Str                        | summary: Str {
  possession   | "NAME LINE ENTRY FAR DATE START END" | "start a booking"
  worksite     | "NAME FROM TO [TRAIN...]"            | "add a worksite, and send trains to it"
  reuse        | "POSSESSION WORKSITE [NEW-NAME]"     | "add a worksite that's in the plan"
  train        | "NAME WORKSITE..."                   | "add a train"
  move         | "WORKSITE FROM TO"                   | "give a worksite new ends"
  remove       | "worksite|train NAME"                | "take one out of the booking"
  limits       | "ENTRY FAR"                          | "change the booking's limits"
  hours        | "DATE START END"                     | "change the booking's hours"
  show         | ""                                   | "show the booking"
  rejected     | ""                                   | "list what was rejected, and why"
  confirm      | ""                                   | "write the booking to the plan, after a yes"
  discard      | ""                                   | "throw the booking away"
  plan         | "[POSSESSION]"                       | "list the plan, or show one possession"
  amend        | "POSSESSION"                         | "open a copy of one that's in the plan, to change it"
  cancel       | "POSSESSION"                         | "take one out of the plan, after a yes"
  help         | ""                                   | "list the commands"
  quit         | ""                                   | "leave the desk"
}

pub fn verb_names() -> List<Text> { Verb.all.map(verb => "{verb.name}") }

pub fn find(word: Str) -> Verb { Verb.all[names.find(verb_names(), word, "command")] }

fn Verb.usage(self) -> Text { "{@name} {@operands}".trim_end() }

pub fn Verb.misused(self) -> Rejection { Rejection { reason: "expected `{@usage()}`" } }

pub fn help() -> Text {
  unicode.format_table(Verb.all.map(verb => [verb.usage(), "{verb.summary}"]), []) + """
    ENTRY and FAR are the possession's limits, and trains come in at ENTRY.
    A place is a marker, a mileage such as 12m34ch, or MARKER+110y or MARKER-5ch.
    Hours are written as 2027-01-11 23:00 05:30. Put "quotes around" a name with spaces.
    End a line with ? to list the names that fit there.
    """
}
