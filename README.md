# interchange
Decides whether the parts installed on aircraft assemblies satisfy an airworthiness directive, even when newer part numbers have superseded the ones that it names.
