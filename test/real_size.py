#!/usr/bin/env python3
"""Runs two copies of the built server on one database, with the largest values, a long history and
crowds of renewals and endings that fall due together, and staff who change coupons and prices meanwhile.
Old subscriptions are put in with psql."""
import json
import os
import subprocess
import time
import urllib.error
import urllib.request
from concurrent.futures import ThreadPoolExecutor

ADMIN = "the-admin-token-for-this-script"
PORTS = [int(os.environ["PORT"]), int(os.environ["PORT"]) + 1]
MOST_CENTS = 100_000_000_000
CROWD = 1000


def call(path, body=None, token=ADMIN, port=PORTS[0], method=None):
    request = urllib.request.Request(
        f"http://127.0.0.1:{port}{path}",
        data=None if body is None else json.dumps(body).encode(),
        headers={"authorization": f"Bearer {token}", "content-type": "application/json"},
        method=method,
    )
    with urllib.request.urlopen(request, timeout=30) as reply:
        return None if reply.status == 204 else json.load(reply)


def outcome(*request, **options):
    """Returns "saved", or the refusal's code."""
    try:
        call(*request, **options)
        return "saved"
    except urllib.error.HTTPError as refusal:
        return json.load(refusal).get("code")


def sql(statements):
    command = ["psql", os.environ["DATABASE_URL"], "-qAt", "-v", "ON_ERROR_STOP=1", "-c", statements]
    return subprocess.check_output(command, text=True).strip()


def wait_until(what, is_done):
    began = time.monotonic()
    while not is_done():
        assert time.monotonic() - began < 120, f"gave up waiting for {what}"
        time.sleep(0.2)
    print(f"{what}: {time.monotonic() - began:.1f} s")


def is_up(port):
    try:
        return call("/plans", port=port) is not None
    except (urllib.error.URLError, ConnectionError):
        return False


def add_old_subscriptions(name, count, started_on):
    """Returns SQL that signs customers up to plan 1 on a past day, with their first invoices."""
    customers = f"account, (select date '{started_on}' as start) s where name = '{name}'"
    renewal = "(start + interval '1 month')"
    terms = {"status": "active", "plan": "Basic", "tier": 1, "priced_on": "2000-01-01", "price_cents": 3100}
    return f"""
        insert into account (name, role) select '{name}', 'customer' from generate_series(1, {count});
        insert into subscription select id, 1, start, {renewal} at time zone 'utc' from {customers};
        insert into invoice select id, 1, start, 3100, 0, 3100, 0 from {customers};
        insert into invoice_line
        select id, 1, 0, 'advance', start, {renewal}::date - 1, {renewal}::date - start,
          '{json.dumps(terms)}', 3100, '{{signup}}', '' from {customers};
        """


def first_of_month(months_ago):
    return sql(f"select (date_trunc('month', now() at time zone 'utc') - interval '{months_ago} months')::date")


def is_all_invoiced():
    return sql("select count(*) from subscription where renews_at <= now()") == "0"


def new_token(customer):
    return call(f"/accounts/{customer}/token", {})["token"]


def check_largest_values():
    plan = call("/plans", {"name": "\U0001d11e" * 100, "tier": 2**63 - 1, "cents": MOST_CENTS})["id"]
    call(f"/plans/{plan}/prices", {"starts_on": "9999-12-31", "cents": MOST_CENTS})
    call("/coupons", {"code": "C" * 40, "off": {"percent": 1}, "last_day": "9999-12-31"})
    customer = call("/accounts", {"name": "ann", "role": "customer"})["id"]
    token = new_token(customer)
    call("/subscriptions", {"plan_id": plan, "coupon": "C" * 40}, token)
    for path in ["invoices/1", "preview"]:
        invoice = call(f"/subscriptions/{customer}/{path}", token=token, port=PORTS[1])
        assert invoice["due_cents"] == MOST_CENTS * 99 // 100, invoice


def check_crowd():
    sql(add_old_subscriptions("crowd", CROWD, first_of_month(1)))

    # Some of them upgrade in the midst of it, each asking both copies at once.
    def upgrade(customer, token, port):
        try:
            return call(f"/subscriptions/{customer}/plan", {"plan_id": 2}, token, port)["kind"]
        except urllib.error.HTTPError as refusal:
            return json.load(refusal).get("code")

    customers = sql("select id from account where name = 'crowd' order by id desc limit 200").split()
    with ThreadPoolExecutor(32) as pool:
        tokens = list(pool.map(new_token, customers))
        asked = [[pool.submit(upgrade, *who, port) for port in PORTS] for who in zip(customers, tokens)]
    for pair in asked:
        answers = [answer.result() for answer in pair]
        assert set(answers) == {"upgrade", "same_plan"}, answers

    wait_until(f"{CROWD} renewals", is_all_invoiced)
    billed = sql("""
        select count(*), sum(due_cents) from invoice join account on id = customer_id
        where name = 'crowd' and number = 2""")
    assert billed == f"{CROWD}|{CROWD * 3100}", billed


def all_pages(path):
    pages = [call(path)]
    while pages[-1].get("next"):
        pages.append(call(f"{path}?after={pages[-1]['next']}"))
    return pages


def check_accounts():
    pages = all_pages("/accounts")
    listed = [str(account["id"]) for page in pages for account in page["items"]]
    assert listed == sql("select id from account order by id").split()
    assert len(pages[0]["items"]) == 100


def check_long_history():
    """Ten years of the most changes that a month allows, and none of them invoiced yet."""
    started_on = first_of_month(120)
    sql(add_old_subscriptions("busy", 1, started_on) + f"""
        insert into change (customer_id, number, kind, requested_on, first_day, last_day)
        select id, n + 1, 'pause', month, month + 1 + n % 14 * 2, month + 1 + n % 14 * 2
        from account, generate_series(0, 11999) n,
          lateral (select (date '{started_on}' + n / 100 * interval '1 month')::date as month) m
        where name = 'busy'""")
    wait_until("ten years of invoices", is_all_invoiced)

    customer = sql("select id from account where name = 'busy'")
    token = new_token(customer)
    began = time.monotonic()
    assert call(f"/subscriptions/{customer}/plan", {"plan_id": 2}, token)["number"] == 12001
    assert call(f"/subscriptions/{customer}")["plan_id"] == 2
    assert call(f"/subscriptions/{customer}/preview")["lines"][-1]["cents"] == MOST_CENTS
    assert len(call(f"/subscriptions/{customer}/invoices/120")["lines"]) == 29
    for path in ["", f"/{customer}/changes", f"/{customer}/invoices"]:
        assert len(call(f"/subscriptions{path}")["items"]) == 100
    print(f"seven requests on that history: {time.monotonic() - began:.2f} s")


def check_long_pause():
    """Ten years of one-day pauses end to end, among the most changes that a month allows. The line
    after them has to look back past them all to see that the plan has changed."""
    started_on = first_of_month(120)
    sql(add_old_subscriptions("away", 1, started_on) + f"""
        insert into change (customer_id, number, kind, requested_on, first_day, last_day)
        select id, n + 1, 'pause', month, month + 1 + n % 100 % 31, month + 1 + n % 100 % 31
        from account, generate_series(0, 12098) n,
          lateral (select (date '{started_on}' + n / 100 * interval '1 month')::date as month) m
        where name = 'away'""")
    wait_until("ten years of paused invoices", is_all_invoiced)

    customer = sql("select id from account where name = 'away'")
    call(f"/subscriptions/{customer}/plan", {"plan_id": 2}, new_token(customer))
    began = time.monotonic()
    assert call(f"/subscriptions/{customer}/preview")["lines"][-1]["reasons"] == ["resumed", "upgrade"]
    print(f"a preview after that pause: {time.monotonic() - began:.2f} s")


def check_long_history_ends():
    customer = sql("select id from account where name = 'busy'")
    path = f"/subscriptions/{customer}"
    began = time.monotonic()
    call(f"{path}/cancel", {"last_day": "9999-12-31"})
    assert call(path)["last_day"] == "9999-12-31" and "final" not in call(f"{path}/preview")
    call(f"{path}/reinstate", {})
    call(f"{path}/cancel", {})
    assert call(f"{path}/preview")["final"]
    print(f"six requests to cancel the long history: {time.monotonic() - began:.2f} s")

    token = new_token(customer)
    call(f"{path}/cancel", {"last_day": "9999-12-31"})
    began = time.monotonic()
    assert outcome(f"{path}/cancel", {}, token) == "saved" and call(f"{path}/preview")["final"]
    assert outcome(f"{path}/cancel", {}, token) == "already_canceled"
    print(f"three requests to bring its last day forward: {time.monotonic() - began:.2f} s")


def check_leavers():
    """A crowd who had ten days of service. Some come back as it's invoiced, asking both copies at once."""
    started_on = first_of_month(1)
    leavers = "(select id from account where name = 'leaver')"
    sql(add_old_subscriptions("leaver", CROWD, started_on) + f"""
        update subscription set last_day = started_on + 9, renews_at = (started_on + 10)::timestamp at time zone 'utc'
        where customer_id in {leavers};
        insert into change (customer_id, number, kind, requested_on, first_day, last_day, by)
        select customer_id, 1, 'cancel', started_on, started_on, last_day, 1
        from subscription where customer_id in {leavers}""")

    def come_back(token, port):
        try:
            call("/subscriptions", {"plan_id": 1}, token, port)
            return "subscribed"
        except urllib.error.HTTPError as refusal:
            return json.load(refusal).get("code")

    customers = sql(f"{leavers} order by id desc").split()
    with ThreadPoolExecutor(32) as pool:
        tokens = list(pool.map(new_token, customers[:200]))
        asked = [[pool.submit(come_back, token, port) for port in PORTS] for token in tokens]
    for pair in asked:
        answers = [answer.result() for answer in pair]
        assert set(answers) == {"subscribed", "already_subscribed"}, answers

    wait_until(f"{CROWD} endings", is_all_invoiced)
    days = int(sql(f"select (date '{started_on}' + interval '1 month')::date - date '{started_on}'"))
    refunds = [refund for page in all_pages("/refunds") for refund in page["items"]]
    assert [str(refund["subscription_id"]) for refund in refunds] == customers
    assert {refund["refund_cents"] for refund in refunds} == {3100 - 3100 * 10 // days}
    assert sql(f"select count(*) from invoice where customer_id in {leavers}") == str(2 * CROWD + 200)


def check_moves_among_renewals():
    """A crowd whose coupon ran out after ten days. Staff run it again as they renew, on both copies."""
    started_on = first_of_month(1)
    crowd = "(select id from account where name = 'saver')"
    coupon = sql(f"""
        insert into coupon (code, percent_off, first_day, last_day)
        values ('HALF', 50, '{started_on}', date '{started_on}' + 9) returning id""")
    sql(add_old_subscriptions("saver", CROWD, started_on) + f"""
        insert into change (customer_id, number, kind, requested_on, first_day, coupon_id)
        select id, 1, 'redeem', '{started_on}', '{started_on}', {coupon} from {crowd} savers""")

    waits = []

    def move_and_look():
        for port, last_day in zip(PORTS, ["9999-12-30", "9999-12-31"]):
            began = time.monotonic()
            assert call(f"/coupons/{coupon}/last_day", {"last_day": last_day}, port=port)["last_day"] == last_day
            waits.append(time.monotonic() - began)
        return is_all_invoiced()

    wait_until(f"{CROWD} renewals among moves", move_and_look)
    print(f"the slowest of {len(waits)} moves: {max(waits):.2f} s")

    # Those invoices were due before any move. The next ones take half off from the day of the first.
    days = int(sql(f"select (date '{started_on}' + interval '1 month')::date - date '{started_on}'"))
    billed = sql(f"select count(*), due_cents from invoice where number = 2 and customer_id in {crowd} group by 2")
    assert billed == f"{CROWD}|{3100 - 3100 * 10 // days + 1550 * 10 // days}", billed
    preview = call(f"/subscriptions/{sql(f'{crowd} limit 1')}/preview")
    moved_on = sql(f"select moves -> 0 ->> 'moved_on' from coupon where id = {coupon}")
    gone, size = int(moved_on[-2:]) - 1, preview["lines"][0]["days_in_month"]
    expected = [3100 * gone // size - 3100, 1550 - 1550 * gone // size, 1550]
    assert [line["cents"] for line in preview["lines"]] == expected, preview


def check_long_coupon():
    """Ten years of the most coupons that a month allows, of which the first and best was extended
    each day by a day. None of it has been invoiced yet."""
    started_on = first_of_month(120)
    sql(add_old_subscriptions("collector", 1, started_on) + f"""
        insert into coupon (code, percent_off, first_day, last_day)
        select 'MANY' || n, 10, month, month + 60
        from generate_series(0, 11999) n,
          lateral (select (date '{started_on}' + n / 100 * interval '1 month')::date as month) m;
        update coupon set percent_off = 50, last_day = today, moves = (
            select jsonb_agg(jsonb_build_object('moved_on', first_day + n, 'old_last_day', first_day + n) order by n)
            from generate_series(0, today - first_day - 1) n)
        from (select (now() at time zone 'utc')::date as today) t where code = 'MANY0';
        insert into change (customer_id, number, kind, requested_on, first_day, coupon_id)
        select account.id, substr(code, 5)::int + 1, 'redeem', first_day, first_day, coupon.id
        from account, coupon where name = 'collector' and code like 'MANY%'""")
    wait_until("ten years of invoices with coupons", is_all_invoiced)

    customer = sql("select id from account where name = 'collector'")
    coupon = sql("select id from coupon where code = 'MANY0'")
    began = time.monotonic()
    call(f"/coupons/{coupon}/last_day", {"last_day": "9999-12-31"})
    assert len(call("/coupons")["items"]) == 100
    assert call(f"/subscriptions/{customer}/preview")["lines"][-1]["cents"] == 1550
    print(f"a move, a list and a preview after all those: {time.monotonic() - began:.2f} s")

    # Each month was billed on what was known as it began, and has been settled at half price.
    settled = sql(f"select sum(cents) from invoice_line where customer_id = {customer} and first_day < '{first_of_month(0)}'")
    assert settled == str(120 * 1550), settled


def check_prices_among_renewals():
    """Ten years of daily prices to come, in which an older build let every cut be kept. As a crowd
    renews, each copy is sent half of a new such pair at once."""
    sql("""
        insert into price
        select 1, date '3000-01-01' + n, 3100 + n % 2, case n % 2 when 1 then date '3000-01-01' end
        from generate_series(0, 3649) n""")
    count = CROWD // 4
    sql(add_old_subscriptions("watcher", count, first_of_month(1)))
    halves = [
        {"starts_on": "4000-01-01", "cents": 500},
        {"starts_on": "4000-01-04", "cents": 4000, "spares_before": "4000-01-01"},
    ]
    waits = []

    def race_and_look():
        began = time.monotonic()
        with ThreadPoolExecutor(2) as pool:
            answers = list(pool.map(lambda half, port: outcome("/plans/1/prices", half, port=port), halves, PORTS))
        waits.append(time.monotonic() - began)
        assert sorted(answers) == ["saved", "spares_after_cut"], answers
        call(f"/plans/1/prices/{halves[answers.index('saved')]['starts_on']}", method="DELETE")
        return is_all_invoiced()

    wait_until(f"{count} renewals among changes of price", race_and_look)
    print(f"the slowest of {len(waits)} races: {max(waits):.2f} s")
    billed = sql("""
        select count(*), sum(due_cents) from invoice join account on id = customer_id
        where name = 'watcher' and number = 2""")
    assert billed == f"{count}|{count * 3100}", billed


servers = [
    subprocess.Popen([os.environ["PROGRAM"]], env={**os.environ, "PORT": str(port), "ADMIN_TOKEN": ADMIN})
    for port in PORTS
]
try:
    wait_until("startup", lambda: all(is_up(port) for port in PORTS))
    call("/plans", {"name": "Basic", "tier": 1, "cents": 3100})
    sql("update price set starts_on = '2000-01-01'")
    check_largest_values()
    check_crowd()
    check_accounts()
    check_long_history()
    check_long_pause()
    check_long_history_ends()
    check_leavers()
    check_moves_among_renewals()
    check_long_coupon()
    check_prices_among_renewals()
finally:
    for server in servers:
        server.terminate()
    for server in servers:
        server.wait()
