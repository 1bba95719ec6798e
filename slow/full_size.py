#!/usr/bin/env python3
"""Fills the server to its limit of 100,000 items, and times a trial and a publication.

Usage: slow/full_size.py PROGRAM [PORT]
"""
from concurrent.futures import ProcessPoolExecutor

from harness import ITEMS, WRITERS, Client, draft_of, log_in, run, try_and_publish


def article(number):
    return {"title": f"No. {number}", "byline": "Ann Lee", "minutes": str(number), "note": "x", "body": "word " * 400}


def write_articles(token):
    """Publishes nine articles in ten, and leaves the rest as drafts."""
    client = Client(token)
    for number in range(ITEMS // WRITERS):
        if number % 10:
            client.new_entry(article(number))
        else:
            client.new_draft(article(number))


def exercise():
    token = log_in()
    admin = Client(token)
    admin.publish_model(article(0))
    with ProcessPoolExecutor(WRITERS) as pool:
        list(pool.map(write_articles, [token] * WRITERS))

    admin = Client(token)  # The first connection may have been closed as idle.
    assert admin.call("POST", "/drafts", draft_of(article(0)), 409)["error"] == "too_much_content"
    admin.timed("drafts of an author who has none", "GET", "/drafts?author=nobody")
    try_and_publish(admin, "3 steps", [
        {"op": "rename", "field": "title", "to": "headline"},
        {"op": "split", "field": "byline", "separator": " ", "first": "given", "second": "family"},
        {"op": "change_type", "field": "minutes", "to": "integer"},
    ], losses=0)
    try_and_publish(admin, "500 steps", [
        {"op": "change_type", "field": "minutes", "to": kind} for kind in ["text", "integer"] * 250
    ], losses=0)

    page = admin.timed("200 entries in version 1", "GET", "/entries/article?model_version=1&limit=200")
    assert len(page["entries"]) == 200
    for entry in page["entries"]:
        assert entry["fields"] == article(entry["fields"]["minutes"])

    try_and_publish(admin, "a loss in every item", [{"op": "remove", "field": "body"}], losses=ITEMS)


if __name__ == "__main__":
    run(exercise)
