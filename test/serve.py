#!/usr/bin/env python3
"""Tries the built server over real sockets. PROGRAM is its path, and PORT a free port."""
import contextlib
import re
import textwrap
import time
from pathlib import Path

from harness import Client, resume_line, server, start_a_game


def plays_the_readmes_example_as_shown():
    readme = (Path(__file__).resolve().parent.parent / "README.md").read_text()
    typed, shown = (
        textwrap.dedent(re.search(rf"^    {first}\n(    .*\n|\n)*", readme, re.M)[0]).strip()
        for first in ["join tor ann", "ann is done."]
    )
    client = Client()
    for _ in range(100):  # Each game has its spores in other places.
        told = client.ask(typed, "Decade 2 of 10.")
        assert "Sorry" not in told and shown in told, told
        client.ask("leave", "ann leaves.")


def draws_the_boulder():
    client = Client()
    client.send("map")
    assert client.read_until("18 ").count("~") == 108


def plays_many_full_games_at_once(count=100):
    tables = [[Client() for _ in range(4)] for _ in range(count)]
    for number, table in enumerate(tables):
        for seat, client in enumerate(table):
            client.send(f"join {number:016} {seat:016}")
            client.read_until("  resume ")
        table[0].send("start")

    everyone = [client for table in tables for client in table]
    for decade in range(1, 11):
        for client in everyone:
            told = client.read_until(f"Decade {decade} of 10.")
            assert "Sorry" not in told and told.count("You're sure of") == (decade > 1)
            client.send("auto\npreview\ndone")

    for table in tables:
        endings = {client.read_until("The century is over.").split("Ten years")[1] for client in table}
        assert len(endings) == 1, "the players were told different results"
        ending = endings.pop()
        rock = "".join(re.findall(r"\|.*\|", ending)).upper()
        areas = re.findall(r"\(([A-D])\) (\d+)", ending)
        assert areas == [(letter, str(rock.count(letter))) for letter in "ABCD"]


def keeps_a_connection_through_many_games():
    client = Client()
    for _ in range(300):
        client.send("join again ann\nbot\nbot\nbot\nstart" + "\nauto\ndone" * 10)
        assert "Sorry" not in client.read_until("The century is over.")


def takes_the_longest_line():
    client = Client()
    client.send("join long ann\nbot\nstart\ngrow" + " 1" * 510)
    assert client.read_until("Sorry").endswith("Sorry, stretch 1 is named twice.\n")
    client.send("grow " + "1".zfill(1019))
    assert "Sorry" not in client.read_until("6 planned")
    client.send("preview" + " 1" * 508)
    assert client.read_until("Sorry").endswith("Sorry, stretch 1 is named twice.\n")
    client.send("preview " + "2".zfill(1016))
    assert "Worth: 1:+1 2:+1\n" in client.read_until("only a trial")
    client.send("say " + "a" * 1020)
    assert client.read_until("Sorry").startswith("Sorry, say 1 to 200 plain characters")
    client.send("say A" + "b".rjust(1019))
    assert client.read_until("says") == "ann says: A b\n"


def refuses_a_line_of_any_length():
    client = Client()
    client.read_until("`help`.")
    client.send("x" * 50_000_000 + "\nsay " + "a" * 1_000_000 + "\nquit")
    assert client.read_until("Goodbye.") == (
        "Sorry, that line is too long.\n"
        "Sorry, say 1 to 200 plain characters: `say good luck`.\nGoodbye.\n"
    )


def takes_no_commands_from_a_web_page():
    for size in [1, 2000, 100_000]:
        client = Client()
        client.send(f"POST /{'a' * size} HTTP/1.1\r\n\r\njoin web eve")
        assert len(client.read_until_closed().splitlines()) == 2, "there was more than the welcome"


def answers_a_burst_as_fast_as_it_is_read():
    client = Client()
    client.send("rules\n" * 5000 + "quit")
    assert client.read_until("Goodbye.").count("THE MAP") == 5000


def dismisses_a_flooder_who_never_reads():
    ann, bob = Client(), Client()
    start_a_game("deluge", [ann, bob])
    with contextlib.suppress(ConnectionError):
        for _ in range(100):
            ann.send("rules\n" * 5000)
    assert bob.read_until("\n") == "ann is away.\n"
    ann.close()


def keeps_a_flood_of_talk_from_a_player():
    ann, eve = Client(), Client()
    for client, name in [(ann, "ann"), (eve, "eve")]:
        client.send(f"join noisy {name}")
        client.read_until("  resume ")
    ann.read_until("eve joins.")

    began, shown = time.monotonic(), []
    for _ in range(100):
        eve.send("\n".join(["say " + "a" * 200] * 100))
        answers = [eve.read_until("\n") for _ in range(100)]
        shown += [line for line in answers if not line.startswith("Sorry, you're talking too fast.")]
    assert 10 <= len(shown) <= 10 + (time.monotonic() - began) / 5
    ann.send("say Still here")
    assert ann.read_until("ann says") == "".join(shown) + "ann says: Still here\n"


def carries_out_the_moves_of_a_player_who_hangs_up():
    bob = Client()
    for number in range(1000):
        ann = Client()
        start_a_game(f"bye{number}", [ann, bob])
        bob.send("say hi")
        bob.read_until("bob says: hi")
        bob.send("say bye")
        ann.send("auto\ndone\nquit\nleave")
        ann.close()  # She has a line unread, so this resets the connection.
        told = bob.read_until("ann is away.")
        assert told.replace("bob says: bye\n", "") == "ann is done.\nann is away.\n", told
        bob.send("leave")
        assert bob.read_until("bob leaves.").replace("bob says: bye\n", "") == "bob leaves.\n"


def desert_a_game(name, address):
    """Returns the line that resumes it."""
    client = Client(address)
    client.send(f"join {name} ann\nbot\nstart\nquit")
    return resume_line(client.read_until("Goodbye."))


def answer_to(line):
    client = Client()
    client.send(f"{line}\nquit")
    return client.read_until("Goodbye.")


def can_resume(line):
    return "ann is back." in answer_to(line)


def keeps_a_players_game_through_a_flood_of_deserted_ones():
    own = desert_a_game("own", "127.0.0.2")
    flood = [desert_a_game(f"flood{number}", "127.0.0.1") for number in range(1500)]
    assert not can_resume(flood[0]) and can_resume(flood[-1])
    assert can_resume(own), "a stranger's games pushed out a player's"


def finish_a_game(client):
    """Returns the line that shows its result."""
    client.send("join tor ann\nbot\nstart" + "\nrest" * 10)
    return resume_line(client.read_until("The century is over."))


def has_result(line):
    return "The century is over." in answer_to(line)


def keeps_a_players_result_through_a_flood_of_finished_games():
    own = finish_a_game(Client("127.0.0.2"))
    deserted = desert_a_game("waiting", "127.0.0.1")
    flooder = Client()
    flood = [finish_a_game(flooder) for _ in range(1000)]
    assert "Sorry, that key fits no seat." in answer_to(flood[0])
    assert has_result(flood[1]) and has_result(flood[-1])
    assert has_result(own), "a stranger's results pushed out a player's"
    assert can_resume(deserted), "results pushed out a deserted game"


with server():
    plays_the_readmes_example_as_shown()
    draws_the_boulder()
    takes_the_longest_line()
    refuses_a_line_of_any_length()
    takes_no_commands_from_a_web_page()
    answers_a_burst_as_fast_as_it_is_read()
    dismisses_a_flooder_who_never_reads()
    keeps_a_flood_of_talk_from_a_player()
    keeps_a_players_result_through_a_flood_of_finished_games()
    keeps_a_connection_through_many_games()
    keeps_a_players_game_through_a_flood_of_deserted_ones()
    plays_many_full_games_at_once()
    carries_out_the_moves_of_a_player_who_hangs_up()
