id bigint,
name text,
checked timestamptz,
supplies (code text, lots text[], doses numeric[], usable daterange)[]
