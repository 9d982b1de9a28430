// The tables, and the rules that the database checks. The steps below are in the order that they
// were added, and some change earlier ones, so this opening says what's in force today. A test
// compares its columns, and the names of its checks, with those of a new database.
//
// ## Today's tables
// The server library has a few more, for migrations, rules and idempotency keys.
// - account: id, name, role, class_year, token_hash, token_issued_by.
// - alumnus: id, name, class_year, allows_call, allows_email, allows_letter, phone, email, postal,
//   merged_into.
// - campaign: id, name, channels, is_open.
// - cap: id, max_contacts, period_days.
// - consent_choice: id, alumnus_id, channel, is_allowed, recorded_by, recorded_at.
// - contact: id, alumnus_id, reservation_id, campaign_id, volunteer_id, channel, note, is_late,
//   logged_at, struck_at, struck_by, strike_reason, outcome, wait_until, marked_address.
// - quota: id, max_reservations.
// - reservation: id, alumnus_id, campaign_id, volunteer_id, class_year, channel, status,
//   created_at, expires_at, cancel_reason, granted_address.
//
// ## Today's checks
// Each goes by the name that the log shows when it refuses a write. It's a step of that name,
// unless the step that has today's code is given. Keys and ranges are with their columns.
//
// What may be reserved:
// - `open_reservations_are_allowed`, which is about consent and the person's class
// - `reservations_fit_the_cap` and `contacts_fit_the_cap`, in struck_contacts_do_not_count
// - `grants_fit_the_quota`, in check_the_quota
// - `closed_campaigns_hold_nobody`, in check_closed_campaigns
// - `reservations_have_addresses`, in check_addresses
// - `reservations_follow_outcomes`, in check_outcomes
// - `one_holder_in_a_campaign`, in check_holders
// - `volunteers_hold_classmates`, in check_volunteers_classes
//
// How reservations and campaigns end:
// - `reservations_are_kept`, `an_ending_is_final` and `a_close_is_final`
// - `a_use_is_a_contact`, in check_uses
//
// Contacts:
// - `contacts_are_kept`, `contacts_are_final`, `an_outcome_is_final` and `a_mark_is_final`
// - `a_contact_starts_unstruck`, `a_strike_is_whole_and_by_staff` and `a_strike_is_final`
// - `only_try_later_waits`, in record_outcomes
// - `only_bad_address_marks`, in record_marks
//
// Consent:
// - `choices_are_kept`, `choices_are_final`, `the_latest_choice_stands` and `consent_is_on_record`
//
// Merges:
// - `a_merge_keeps_each_no` and `a_merge_is_final`
// - `merged_records_are_empty` and `merged_records_have_no_choices`
// - `only_a_merge_moves_a_choice` and `only_a_merge_moves_a_contact`
//
// Accounts:
// - `admin_has_no_stored_token`
// - `only_volunteers_have_a_class`, in create_account
// - `only_a_token_has_an_issuer`, in record_token_issuers
import server/db
import server/db_rules
import server/idempotency_sql

pub type Migrations {}

// At startup the server runs any of these that it hasn't run before. To change a table or a check,
// add a step at the end, and never edit one that has run. Then update the lists above, and leave a
// comment on any step that the new one overrides.
//
// For a rule that spans rows, such as a total, add a step from server/db_rules. But that makes all
// writers take turns on each row that it reads, so a rule that reads the cap, the quota or a
// campaign is a trigger instead.
pub Migrations is db.Schema {
  steps = [
    // Another app has another id, so neither starts on the other's database. Only change it if you
    // copy this project to begin a new app.
    db.app_id("9d64496fd5d655b3"),
    idempotency_sql.create_table,
    db.step(
      "create_account",
      """
        create table account (
          id bigserial primary key,
          name text not null,
          role text not null check (role in ('volunteer', 'staff')),
          class_year integer,
          token_hash bytea unique,
          constraint only_volunteers_have_a_class
            check ((role = 'volunteer') = (class_year is not null)));
        insert into account (name, role) values ('admin', 'staff')
        """,
    ),
    db.step(
      "create_alumnus",
      """
        create table alumnus (
          id bigserial primary key,
          name text not null,
          class_year integer not null,
          allows_call boolean not null,
          allows_email boolean not null,
          allows_letter boolean not null,
          phone text,
          email text,
          postal text);
        create index alumnus_by_class on alumnus (class_year, id)
        """,
    ),
    db.step(
      "create_campaign",
      """
        create table campaign (
          id bigserial primary key,
          name text not null,
          channels text[] not null,
          is_open boolean not null default true)
        """,
    ),
    db.step(
      "create_cap",
      """
        create table cap (
          id integer primary key check (id = 1),
          max_contacts integer not null check (max_contacts between 0 and 1000),
          period_days integer not null check (period_days between 1 and 3650));
        insert into cap values (1, 2, 30)
        """,
    ),

    // `check_volunteers_classes` drops the two keys here that have `class_year` in them.
    db.step(
      "create_reservation",
      """
        alter table account add unique (id, class_year);
        create table reservation (
          id bigserial primary key,
          alumnus_id bigint not null references alumnus,
          campaign_id bigint not null references campaign,
          volunteer_id bigint not null,
          class_year integer not null,
          channel text not null check (channel in ('call', 'email', 'letter')),
          status text not null default 'open'
            check (status in ('open', 'used', 'released', 'expired', 'cancelled')),
          created_at timestamptz not null,
          expires_at timestamptz not null,
          foreign key (volunteer_id, class_year) references account (id, class_year),
          unique (alumnus_id, id));
        create index reservation_open on reservation (alumnus_id) where status = 'open';
        create index reservation_by_volunteer on reservation (volunteer_id, id);
        create index reservation_by_campaign on reservation (campaign_id, id)
        """,
    ),
    db.step(
      "create_consent_choice",
      """
        create table consent_choice (
          id bigserial primary key,
          alumnus_id bigint not null references alumnus,
          channel text not null check (channel in ('call', 'email', 'letter')),
          is_allowed boolean not null,
          recorded_by bigint not null references account,
          recorded_at timestamptz not null default now());
        create index consent_choice_by_alumnus on consent_choice (alumnus_id, id);
        alter table reservation
          add cancel_reason text,
          add check ((status = 'cancelled') = (cancel_reason is not null))
        """,
    ),

    // This catches a route that changes a person, and forgets to review their reservations.
    db_rules.always(
      "open_reservations_are_allowed",
      "alumnus",
      """
        not exists (
          select 1 from reservation
          where reservation.alumnus_id = alumnus.id and reservation.status = 'open' and not (
            reservation.class_year = alumnus.class_year and case reservation.channel
              when 'call' then alumnus.allows_call
              when 'email' then alumnus.allows_email
              else alumnus.allows_letter end))
        """,
    ),
    db_rules.on_update(
      "an_ending_is_final",
      "reservation",
      "old.status = 'open' or new.status = old.status",
    ),
    db.step(
      "create_contact",
      """
        create table contact (
          id bigserial primary key,
          alumnus_id bigint not null,
          reservation_id bigint not null unique,
          campaign_id bigint not null references campaign,
          volunteer_id bigint not null references account,
          channel text not null check (channel in ('call', 'email', 'letter')),
          note text not null,
          is_late boolean not null,
          logged_at timestamptz not null default now(),
          foreign key (alumnus_id, reservation_id) references reservation (alumnus_id, id)
            on update cascade);
        create index contact_by_alumnus on contact (alumnus_id, logged_at)
        """,
    ),
    db_rules.on_delete("contacts_are_kept", "contact", "false"),

    // The key above keeps a contact with its reservation's person, which only a merge changes.
    db_rules.on_update(
      "contacts_are_final",
      "contact",
      """
        (new.reservation_id, new.campaign_id, new.volunteer_id, new.channel, new.note, new.is_late,
          new.logged_at)
        = (old.reservation_id, old.campaign_id, old.volunteer_id, old.channel, old.note, old.is_late,
          old.logged_at)
        """,
    ),
    db.step(
      "merge_alumni",
      """
        alter table alumnus add merged_into bigint references alumnus check (merged_into <> id);
        create index alumnus_by_merge on alumnus (merged_into) where merged_into is not null
        """,
    ),

    // What was left on a merged record would no longer count.
    db_rules.always(
      "merged_records_are_empty",
      "alumnus",
      "merged_into is null or not exists (select 1 from reservation where alumnus_id = alumnus.id)",
    ),

    // The cap, counted here from the rows, apart from rules.stet. Time passing only frees room, so
    // it's enough to check the writes that can take some. With db_rules, every reservation would
    // wait its turn for the cap's one row. These triggers take no lock, so writes that overlap have
    // to be serializable. They fail with the same code as db_rules, so the log names the rule.
    //
    // Only the three triggers are still in force. `struck_contacts_do_not_count` replaces both of
    // the functions.
    db.step(
      "check_the_cap",
      """
        create function check_persons_cap() returns trigger language plpgsql as $$
        declare
          rule cap;
          room bigint;
        begin
          -- In a join, the planner would take the cap for a large table, and compile every query.
          select * into strict rule from cap;
          select rule.max_contacts - count(*) into room from contact
          where alumnus_id = new.alumnus_id
            and logged_at > now() - rule.period_days * interval '24 hours';

          -- A contact that's on time only takes the place of its reservation.
          if tg_table_name = 'contact' and tg_op = 'INSERT' then
            if not new.is_late then
              if room >= 0 then return null; end if;
              raise sqlstate '23R01' using constraint = 'contacts_fit_the_cap';
            end if;
          end if;

          if greatest(room, 0) < (
            select count(*) from reservation
            where alumnus_id = new.alumnus_id and status = 'open' and expires_at > now())
          then raise sqlstate '23R01' using constraint = 'reservations_fit_the_cap'; end if;
          return null;
        end $$;

        create function check_everyones_cap() returns trigger language plpgsql as $$
        begin
          if exists (
            select 1 from reservation
            where status = 'open' and expires_at > now()
            group by alumnus_id
            having new.max_contacts < count(*) + (
              select count(*) from contact
              where alumnus_id = reservation.alumnus_id
                and logged_at > now() - new.period_days * interval '24 hours'))
          then raise sqlstate '23R01' using constraint = 'reservations_fit_the_cap'; end if;
          return null;
        end $$;

        create constraint trigger fits_the_cap after insert or update on cap
          initially deferred for each row execute function check_everyones_cap();
        create constraint trigger fits_the_cap after insert or update on reservation
          initially deferred for each row when (new.status = 'open')
          execute function check_persons_cap();
        create constraint trigger fits_the_cap after insert or update on contact
          initially deferred for each row execute function check_persons_cap()
        """,
    ),

    // These are triggers too, or a campaign's reservations would all take turns.
    db.step(
      "check_closed_campaigns",
      """
        create function check_campaign_is_open() returns trigger language plpgsql as $$
        begin
          if exists (
            select 1 from reservation join campaign on campaign.id = campaign_id
            where reservation.id = new.id and status = 'open' and not is_open)
          then raise sqlstate '23R01' using constraint = 'closed_campaigns_hold_nobody'; end if;
          return null;
        end $$;

        create function check_campaign_is_empty() returns trigger language plpgsql as $$
        begin
          if exists (select 1 from reservation where campaign_id = new.id and status = 'open')
          then raise sqlstate '23R01' using constraint = 'closed_campaigns_hold_nobody'; end if;
          return null;
        end $$;

        create constraint trigger campaign_is_empty after update on campaign
          initially deferred for each row when (not new.is_open)
          execute function check_campaign_is_empty();
        create constraint trigger campaign_is_open after insert or update on reservation
          initially deferred for each row when (new.status = 'open')
          execute function check_campaign_is_open()
        """,
    ),
    db_rules.on_update("a_close_is_final", "campaign", "old.is_open or not new.is_open"),

    // The cap counts a reservation until it's used, and its contact from then on. If one came
    // without the other, it would count twice or not at all. As a step from db_rules, this would
    // also run for each of the thousands of reservations that a close cancels.
    db.step(
      "check_uses",
      """
        create function check_use_has_contact() returns trigger language plpgsql as $$
        begin
          if not exists (select 1 from contact where reservation_id = new.id and not is_late)
          then raise sqlstate '23R01' using constraint = 'a_use_is_a_contact'; end if;
          return null;
        end $$;

        create function check_contact_is_use() returns trigger language plpgsql as $$
        begin
          if not exists (
            select 1 from reservation
            where id = new.reservation_id and status = 'used' and new.logged_at < expires_at)
          then raise sqlstate '23R01' using constraint = 'a_use_is_a_contact'; end if;
          return null;
        end $$;

        create constraint trigger use_has_contact after insert or update on reservation
          initially deferred for each row when (new.status = 'used')
          execute function check_use_has_contact();
        create constraint trigger contact_is_use after insert on contact
          initially deferred for each row when (not new.is_late)
          execute function check_contact_is_use()
        """,
    ),
    db_rules.on_delete("reservations_are_kept", "reservation", "false"),
    db_rules.on_delete("choices_are_kept", "consent_choice", "false"),

    // The id is a choice's place in the history.
    db_rules.on_update(
      "choices_are_final",
      "consent_choice",
      """
        (new.id, new.channel, new.is_allowed, new.recorded_by, new.recorded_at)
        = (old.id, old.channel, old.is_allowed, old.recorded_by, old.recorded_at)
        """,
    ),

    // To move a row to someone else would lose it as surely as to delete it.
    db_rules.on_update(
      "only_a_merge_moves_a_choice",
      "consent_choice",
      """
        new.alumnus_id = old.alumnus_id
        or exists (select 1 from alumnus where id = old.alumnus_id and merged_into = new.alumnus_id)
        """,
    ),
    db_rules.on_update(
      "only_a_merge_moves_a_contact",
      "contact",
      """
        new.alumnus_id = old.alumnus_id
        or exists (select 1 from alumnus where id = old.alumnus_id and merged_into = new.alumnus_id)
        """,
    ),
    db_rules.always(
      "merged_records_have_no_choices",
      "alumnus",
      """
        merged_into is null
        or not exists (select 1 from consent_choice where alumnus_id = alumnus.id)
        """,
    ),
    db_rules.on_update(
      "a_merge_is_final",
      "alumnus",
      "old.merged_into is null or new.merged_into is not null",
    ),

    // A record's consent is the latest choice in its history. These also make a person's choices
    // take turns, which being serializable doesn't, since one that changes nothing only adds a row.
    // They aren't one `always`, because a history from before them may be out of order.
    db_rules.on_insert(
      "the_latest_choice_stands",
      "consent_choice",
      """
        exists (
          select 1 from alumnus
          where id = new.alumnus_id and new.is_allowed = case new.channel
            when 'call' then allows_call when 'email' then allows_email else allows_letter end)
        or exists (
          select 1 from consent_choice
          where alumnus_id = new.alumnus_id and channel = new.channel and id > new.id)
        """,
    ),
    db_rules.on_update(
      "consent_is_on_record",
      "alumnus",
      """
        (new.allows_call = old.allows_call or new.allows_call = (
          select is_allowed from consent_choice
          where alumnus_id = new.id and channel = 'call' order by id desc limit 1))
        and (new.allows_email = old.allows_email or new.allows_email = (
          select is_allowed from consent_choice
          where alumnus_id = new.id and channel = 'email' order by id desc limit 1))
        and (new.allows_letter = old.allows_letter or new.allows_letter = (
          select is_allowed from consent_choice
          where alumnus_id = new.id and channel = 'letter' order by id desc limit 1))
        """,
    ),
    db_rules.on_update(
      "a_merge_keeps_each_no",
      "alumnus",
      """
        old.merged_into is not null or new.merged_into is null or exists (
          select 1 from alumnus kept
          where kept.id = new.merged_into and kept.merged_into is null
            and (old.allows_call or not kept.allows_call)
            and (old.allows_email or not kept.allows_email)
            and (old.allows_letter or not kept.allows_letter))
        """,
    ),

    // A stored token for the admin would go on working after ADMIN_TOKEN was changed.
    db.step(
      "admin_has_no_stored_token",
      """
        update account set token_hash = null where id = 1;
        alter table account
          add constraint admin_has_no_stored_token check (id <> 1 or token_hash is null)
        """,
    ).ignorable(),
    db.step(
      "create_quota",
      """
        create table quota (
          id integer primary key check (id = 1),
          max_reservations integer not null check (max_reservations between 1 and 100000));
        insert into quota values (1, 50)
        """,
    ),
    db.step(
      "index_grants",
      """
        create index concurrently if not exists reservation_by_grant
        on reservation (volunteer_id, created_at)
        """,
    ),

    // The quota, counted apart from people/granting.stet, and with no lock, as the cap is. Only a
    // grant is checked, since a lower quota can leave a volunteer over it. An import is counted
    // once for each volunteer, and not for each row.
    db.step(
      "check_the_quota",
      """
        create function check_quota() returns trigger language plpgsql as $$
        declare
          rule quota;
          volunteer bigint;
        begin
          select * into strict rule from quota;
          for volunteer in select distinct volunteer_id from granted loop
            if rule.max_reservations < (
              select count(*) from reservation
              where volunteer_id = volunteer and created_at > now() - interval '24 hours')
            then raise sqlstate '23R01' using constraint = 'grants_fit_the_quota'; end if;
          end loop;
          return null;
        end $$;

        create trigger fits_the_quota after insert on reservation
          referencing new table as granted for each statement execute function check_quota()
        """,
    ),
    db.step(
      "index_contacts_by_volunteer",
      "create index concurrently if not exists contact_by_volunteer on contact (volunteer_id, id)",
    ),
    db.step(
      "strike_contacts",
      """
        alter table contact
          add struck_at timestamptz,
          add struck_by bigint references account,
          add strike_reason text
        """,
    ),
    db_rules.on_insert(
      "a_contact_starts_unstruck",
      "contact",
      "num_nonnulls(new.struck_at, new.struck_by, new.strike_reason) = 0",
    ),
    db_rules.on_update(
      "a_strike_is_whole_and_by_staff",
      "contact",
      """
        num_nonnulls(new.struck_at, new.struck_by, new.strike_reason) = 0
        or (new.struck_at is not null and new.strike_reason is not null
          and exists (select 1 from account where id = new.struck_by and role = 'staff'))
        """,
    ),
    db_rules.on_update(
      "a_strike_is_final",
      "contact",
      """
        old.struck_at is null
        or (new.struck_at, new.struck_by, new.strike_reason)
          = (old.struck_at, old.struck_by, old.strike_reason)
        """,
    ),

    // These replace the functions of `check_the_cap`, whose triggers now call them.
    db.step(
      "struck_contacts_do_not_count",
      """
        create or replace function check_persons_cap() returns trigger language plpgsql as $$
        declare
          rule cap;
          room bigint;
        begin
          -- A strike only frees room, so it's taken even if that still isn't enough.
          if tg_table_name = 'contact' and tg_op = 'UPDATE' then
            if new.struck_at is not null then return null; end if;
          end if;

          -- In a join, the planner would take the cap for a large table, and compile every query.
          select * into strict rule from cap;
          select rule.max_contacts - count(*) into room from contact
          where alumnus_id = new.alumnus_id and struck_at is null
            and logged_at > now() - rule.period_days * interval '24 hours';

          -- A contact that's on time only takes the place of its reservation.
          if tg_table_name = 'contact' and tg_op = 'INSERT' then
            if not new.is_late then
              if room >= 0 then return null; end if;
              raise sqlstate '23R01' using constraint = 'contacts_fit_the_cap';
            end if;
          end if;

          if greatest(room, 0) < (
            select count(*) from reservation
            where alumnus_id = new.alumnus_id and status = 'open' and expires_at > now())
          then raise sqlstate '23R01' using constraint = 'reservations_fit_the_cap'; end if;
          return null;
        end $$;

        create or replace function check_everyones_cap() returns trigger language plpgsql as $$
        begin
          if exists (
            select 1 from reservation
            where status = 'open' and expires_at > now()
            group by alumnus_id
            having new.max_contacts < count(*) + (
              select count(*) from contact
              where alumnus_id = reservation.alumnus_id and struck_at is null
                and logged_at > now() - new.period_days * interval '24 hours'))
          then raise sqlstate '23R01' using constraint = 'reservations_fit_the_cap'; end if;
          return null;
        end $$
        """,
    ),
    db.step(
      "record_token_issuers",
      """
        alter table account
          add token_issued_by bigint references account,
          add constraint only_a_token_has_an_issuer
            check (token_issued_by is null or token_hash is not null)
        """,
    ).block_rollback(),  // An older build would leave the last issuer's id on a token that it issued.
    db.step(
      "record_outcomes",
      """
        alter table contact
          add outcome text check (outcome in ('reached', 'try_later', 'bad_address', 'no_answer')),
          add wait_until timestamptz,
          add constraint only_try_later_waits
            check ((outcome is not distinct from 'try_later') = (wait_until is not null))
        """,
    ).block_rollback(),  // An older build would reserve people whatever came of their contacts.
    db_rules.on_update(
      "an_outcome_is_final",
      "contact",
      "(new.outcome, new.wait_until) is not distinct from (old.outcome, old.wait_until)",
    ),
    db.step(
      "index_contacts_by_campaign",
      "create index concurrently if not exists contact_by_campaign on contact (campaign_id, id)",
    ),

    // This and `cancel_second_holders` only mend old rows, so that the checks after them hold.
    db.step(
      "cancel_reservations_with_no_address",
      """
        update reservation set status = 'cancelled', cancel_reason = 'no_address'
        from alumnus
        where alumnus.id = alumnus_id and status = 'open' and expires_at > now()
          and case channel when 'call' then phone when 'email' then email else postal end is null
        """,
    ),
    db.step("record_granted_addresses", "alter table reservation add granted_address text"),
    db.step(
      "record_marks",
      """
        alter table contact
          add marked_address text,
          add constraint only_bad_address_marks
            check (marked_address is null or outcome is not distinct from 'bad_address')
        """,
    ),
    db_rules.on_update(
      "a_mark_is_final",
      "contact",
      "new.marked_address is not distinct from old.marked_address",
    ),

    // This is a trigger because it reads the clock, and needn't run for a cancellation.
    db.step(
      "check_addresses",
      """
        create function check_persons_addresses() returns trigger language plpgsql as $$
        declare
          person bigint;
        begin
          if tg_table_name = 'alumnus' then person := new.id; else person := new.alumnus_id; end if;
          if exists (
            select 1
            from alumnus, lateral (values ('call', phone), ('email', email), ('letter', postal))
              as on_file (channel, address)
            where id = person
              and (address is null or (channel, address) in (
                select channel, marked_address from contact
                where alumnus_id = person and struck_at is null and marked_address is not null))
              and channel in (
                select channel from reservation
                where alumnus_id = person and status = 'open' and expires_at > now()))
          then raise sqlstate '23R01' using constraint = 'reservations_have_addresses'; end if;
          return null;
        end $$;

        create constraint trigger has_addresses after insert or update on reservation
          initially deferred for each row when (new.status = 'open')
          execute function check_persons_addresses();
        create constraint trigger has_addresses after insert or update on contact
          initially deferred for each row
          when (new.marked_address is not null and new.struck_at is null)
          execute function check_persons_addresses();
        create constraint trigger has_addresses after update of phone, email, postal on alumnus
          initially deferred for each row execute function check_persons_addresses()
        """,
    ),

    // This finds rows by their person alone. Through a campaign's index, its writes would all
    // conflict.
    db.step(
      "check_outcomes",
      """
        create function check_persons_outcomes() returns trigger language plpgsql as $$
        begin
          if exists (
            select campaign_id from contact
            where alumnus_id = new.alumnus_id and struck_at is null
              and (outcome = 'reached' or wait_until > now())
            intersect
            select campaign_id from reservation
            where alumnus_id = new.alumnus_id and status = 'open' and expires_at > now())
          then raise sqlstate '23R01' using constraint = 'reservations_follow_outcomes'; end if;
          return null;
        end $$;

        create constraint trigger follows_outcomes after insert or update on reservation
          initially deferred for each row when (new.status = 'open')
          execute function check_persons_outcomes();
        create constraint trigger follows_outcomes after insert or update on contact
          initially deferred for each row
          when (new.outcome in ('reached', 'try_later') and new.struck_at is null)
          execute function check_persons_outcomes()
        """,
    ),

    // Those with no address have already gone, so the oldest that's otherwise allowed stays.
    db.step(
      "cancel_second_holders",
      """
        update reservation set status = 'cancelled', cancel_reason = 'already_reserved'
        from (
          select id, min(id) over (partition by alumnus_id, campaign_id) as oldest
          from reservation where status = 'open' and expires_at > now()) held
        where reservation.id = held.id and held.id > oldest
        """,
    ),

    // A unique index would count reservations that have expired, and couldn't wait for a merge's
    // review.
    db.step(
      "check_holders",
      """
        create function check_persons_holders() returns trigger language plpgsql as $$
        begin
          if exists (
            select 1 from reservation
            where alumnus_id = new.alumnus_id and status = 'open' and expires_at > now()
            group by campaign_id having count(*) > 1)
          then raise sqlstate '23R01' using constraint = 'one_holder_in_a_campaign'; end if;
          return null;
        end $$;

        create constraint trigger has_one_holder after insert or update on reservation
          initially deferred for each row when (new.status = 'open')
          execute function check_persons_holders()
        """,
    ),

    // A reservation keeps the class that it was granted in, so its key to the volunteer's id and
    // class would stop a correction. A key to the id and two triggers take its place.
    db.step(
      "tie_reservations_to_account_ids",
      "alter table reservation add foreign key (volunteer_id) references account not valid",
    ).ignorable(),
    db.step(
      "validate_reservations_account_ids",
      "alter table reservation validate constraint reservation_volunteer_id_fkey",
    ).ignorable(),

    // These are triggers, or a volunteer's reservations would all take turns.
    db.step(
      "check_volunteers_classes",
      """
        create function check_grants_class() returns trigger language plpgsql as $$
        begin
          if not exists (
            select 1 from account where id = new.volunteer_id and class_year = new.class_year)
          then raise sqlstate '23R01' using constraint = 'volunteers_hold_classmates'; end if;
          return null;
        end $$;

        create function check_volunteers_class() returns trigger language plpgsql as $$
        begin
          if exists (
            select 1 from reservation
            where volunteer_id = new.id and status = 'open'
              and class_year is distinct from new.class_year)
          then raise sqlstate '23R01' using constraint = 'volunteers_hold_classmates'; end if;
          return null;
        end $$;

        alter table reservation drop constraint reservation_volunteer_id_class_year_fkey;
        alter table account drop constraint account_id_class_year_key;
        create trigger is_for_a_classmate
          after insert or update of volunteer_id, class_year on reservation
          for each row execute function check_grants_class();
        create constraint trigger holds_classmates after update of class_year on account
          initially deferred for each row execute function check_volunteers_class()
        """,
    ).ignorable(),

    // These find the few old contacts that still matter, without reading a person's whole history.
    db.step(
      "index_marks",
      """
        create index concurrently if not exists contact_by_mark
        on contact (alumnus_id) where marked_address is not null
        """,
    ),
    db.step(
      "index_outcomes",
      """
        create index concurrently if not exists contact_by_outcome
        on contact (alumnus_id, campaign_id) where (outcome = 'reached' or wait_until is not null)
        """,
    ),
  ]
}
