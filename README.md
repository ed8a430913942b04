# Race Car Part Life

An HTTP service, on Postgres, that tracks how far each part of a race car has run.
