# Scanner Settings Change Board

An HTTP service that approves changes to a radiology department's master scan settings, and works
out what each scanner would actually run.
