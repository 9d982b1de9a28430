"""Statements that load many rows at once, far faster than the routes could.

Each adds a row for every row of its `source`, which is what follows `from`. A keyword argument is a
column, and its value is SQL.
"""

# A reservation that was granted then is still open, but no longer counts against the quota.
A_DAY_AGO = "now() - interval '24 hours'"


def insert(table, source, columns):
    values = ", ".join(str(value) for value in columns.values())
    return f"insert into {table} ({', '.join(columns)}) select {values} from {source};\n"


def numbers(count):
    return f"generate_series(1, {count}) n"


def volunteers(count, **columns):
    """`n` counts them from 1, as it does campaigns and alumni. They have no tokens."""
    usual = dict(name="'Volunteer'", role="'volunteer'", class_year=1990)
    return insert("account", numbers(count), usual | columns)


def campaigns(count, **columns):
    return insert("campaign", numbers(count), dict(name="'Fund'", channels="'{call}'") | columns)


def alumni(count, **columns):
    """They allow everything, and have a phone."""
    usual = dict(name="'Person ' || n", class_year=1990, phone="'555-0100'")
    consent = dict(allows_call="true", allows_email="true", allows_letter="true")
    return insert("alumnus", numbers(count), usual | consent | columns)


def reservations(source, created_at="now()", **columns):
    """They're open calls for campaign 1, held by account 2, of the person with the source's `id`."""
    usual = dict(alumnus_id="id", campaign_id=1, volunteer_id=2, class_year=1990, channel="'call'")
    times = dict(created_at=created_at, expires_at=f"{created_at} + interval '72 hours'")
    return insert("reservation", source, usual | times | columns)


def contacts(source, **columns):
    """The source is some reservations, and each gets a contact that's on time."""
    copied = {name: name for name in ["alumnus_id", "campaign_id", "volunteer_id", "channel"]}
    return insert("contact", source, copied | dict(reservation_id="id", note="''", is_late="false") | columns)
