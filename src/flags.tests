import server/scenarios
import ./main { expect_report }

test "a sentence's flags come in the order of their kinds, with crossed-out words last"
    with scenarios {
  html = """
    <h4>Depots are safe</h4>
    <p>Li 24</p>
    <p><mark>We</mark> k<mark>no</mark>w <mark>depots</mark> might <mark>be</mark> un<mark>safe</mark> if not <mark>guarded.</mark></p>
    <h4>Fares fall</h4>
    <p>Roy 23</p>
    <p><mark>Fares</mark> <s>never</s>might <mark>fall.</mark></p>
    <h4>Buses run</h4>
    <p><mark>Ng 22</mark> (Urban Review, No<s>s</s>. 3)</p>
    <p><mark>Buses run.</mark></p>
    """

  expected = """
    CARDS TO REVIEW: 2 of 3

    1. Depots are safe (case.html)
       - Skips the negation "not". Skips the condition "if". Skips the hedge "might". Skips the negative part of "unsafe". Makes a negation out of "know".
         Source: We know depots might be unsafe if not guarded.
         Read:   We no depots be safe guarded.

    2. Fares fall (case.html)
       - Skips the hedge "might". Skips the negation "never".
         Source: Fares nevermight fall.
         Read:   Fares fall.

    """

  expect_report("--only review case.html", html, expected)
}
