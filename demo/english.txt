act
by
by-law
closed
deck
during
each
ferries
ferry
government
is
may
notice
of
public
re-cover
recover
repairs
the
town
under
until
weekend
