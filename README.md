# Consent Based Alumni Outreach

An HTTP service on Postgres where class volunteers reserve alumni to contact. SPEC.md describes it.
