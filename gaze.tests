// The other tests use `Settings {}`, which C++ can't.
expect default_settings() == Settings {}
