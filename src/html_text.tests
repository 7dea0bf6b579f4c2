import server/scenarios { run_command }
import ./commands { both, counts, rows, steps, with_folders }
import ./forwarding { is_forward }
import ./sample_mail { mail }

fn is_html_forward(source: Str) -> Bool {
  is_forward("Subject: TR: Offre\nContent-Type: text/html; charset=utf-8\n\n{source}")
}

// A piece of HTML, and what a browser shows for it. A space merges with those beside it.
table Snippet  | source: Str                              | shown: Str {
  space        | " "                                      | " "
  wrap         | "\r\n\t"                                 | " "
  coded_wrap   | "&#10;"                                  | " "
  bold_space   | "<b> </b>"                               | " "
  inline_block | `<div style="display:inline"> </div>`    | " "
  no_break     | "&nbsp;"                                 | "\u{a0}"
  empty_span   | "<span></span>"                          | ""
  soft_hyphen  | "&shy;"                                  | ""
  comment      | "<!-- From: -->"                         | ""
  style        | "<style>/* From: */</style>"             | ""
  script       | "<script>// From:\n</script>"            | ""
  title        | "<title>From:</title>"                   | ""
  hidden       | "<div hidden><div>a</div>From:</div>"    | ""
  undisplayed  | `<i style="display: none">From:<br></i>` | ""
  line_break   | "<br>"                                   | "\n"
  paragraph    | "<p></p>"                                | "\n"
  preformatted | `<i style="white-space:pre">&#10;</i>`   | "\n"
  word         | "<i>x</i>"                               | "x"
}

test "HTML makes a forward exactly if the text that it shows would" {
  (before, after) = each(("", "De: a@x"), ("D", "e: a@x"), ("De", ": a@x"), ("Price", ": 3"))
  first = each(Snippet.all)
  for second in Snippet.all {
    for third in Snippet.all {
      var source = "{before}", shown = "{before}"
      for snippet in [first, second, third] {
        source.add(snippet.source)
        if snippet.shown != " " or not shown.ends_with(" ") { shown.add(snippet.shown) }
      }

      as_text = "Subject: TR: Offre\nContent-Type: text/plain; charset=utf-8\n\n{shown}{after}"
      expect (source, is_html_forward(source + after)) == (source, is_forward(as_text))
    }
  }
}

test "a table's cells share a line, but its rows and other blocks don't" {
  (label, colon) =
    each(("De", ":"), ("De ", " :"), ("De&nbsp;", ":"), ("<p>De</p>", "<p>&nbsp;:</p>"))
  expect is_html_forward("<table><tr><td>{label}</td>\n<td>{colon}</td></tr></table>")
  expect not is_html_forward("<table><tr><td>{label}</td></tr><tr><td>{colon}</td></tr></table>")
  expect not is_html_forward("<div>{label}</div>{colon}")
  expect not is_html_forward("<table><tr><td>D</td><td>e:</td></tr></table>")
}

test "preformatted text keeps its lines, until it ends" {
  expect not is_html_forward("<pre><b>De</b>\n:</pre>")
  expect is_html_forward(each("<pre>De :</pre>", "<pre>a</pre>De\n:"))
}

test "a hidden element with no end tag doesn't hide what comes after it" {
  start = each("<p hidden>a<p>", "<div><i hidden>a</div>", "<img hidden>", "<svg><title/></svg>")
  expect is_html_forward("{start}From: a@x</p>")
  expect not is_html_forward("<style>From: a@x")
}

fn html_mail(id: Str, score: Str, body: Str) -> Text {
  mail(id, score, "Subject: TR: offre\nContent-Type: text/html\n\n{body}")
}

test "a forward in HTML is left out, however its source is spaced" with scenarios {
  junk = html_mail("1@x", "7", "<b>De\n:</b> ann@example.org")
    + html_mail("2@x", "8", "<b>De </b> : ann@example.org")
    + html_mail("3@x", "9", "<p>Une offre\npour vous</p>")
  with_folders(junk, mail("4@x", "1"), () => {
    result = run_command(both)
    expect steps(result) == ["1 1 1 0 0.0000", "9 9 1 1 1.0000"]
    expect rows(result, "Left out")
      == ["junk #1 <1@x>: forwarded copy", "junk #2 <2@x>: forwarded copy"]
  })
}

test "a sender in HTML that's never shown makes no forward" with scenarios {
  body = "<style>/* From: template 3 */</style><p>Buy now</p>"
  with_folders(html_mail("a@x", "7", body), "", () => {
    expect rows(run_command(both), "Summary").has("used as spam 1")
  })
}

test "a forward needs one of the known labels, shown on one line" with scenarios {
  junk = html_mail("1@x", "7", "<style>/* From: template 3 */</style><p>Buy now</p>")
    + html_mail("2@x", "8", `<div style="display: none">From: ann</div>Buy now`)
    + html_mail("3@x", "9", "<div>De</div>: ann")
    + html_mail("4@x", "6", "<table><tr><td>De</td><td>: ann</td></tr></table>")
    + html_mail("5@x", "5", "<p hidden>a<p>From: ann</p>")
  inbox = mail("6@x", "1", "Subject: WG: Angebot\n\nAbsender: ann")
    + mail("7@x", "2", "Subject: [EXT] WG: Angebot\n\nVon: ann")
  with_folders(junk, inbox, () => {
    result = run_command(both)
    expect counts(result) == ["forwarded copy 3", "used as spam 3", "used as wanted 1"]
    expect steps(result) == ["1 1 1 0 0.0000", "7 9 3 3 1.0000"]
    expect rows(result, "Left out") == [
      "junk #4 <4@x>: forwarded copy",
      "junk #5 <5@x>: forwarded copy",
      "inbox #2 <7@x>: forwarded copy",
    ]
  })
}
